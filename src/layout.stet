// What a player's part has to say, defined straight from the score. parts.stet is proved to write
// just this, and none of it is built into the program.
import ./links { Spot }
import ./notation
import ./pitch { written_pitch }
import ./rows { Row, has_no_notes }
import ./score { Score }

pub spec fn voice_line(score: Score, start: Spot) -> [u8] {
  require start.bar < score.bars.size and start.player < score.header.players.size
  require start.voice < score.bars[start.bar].staves[start.player].voices.size

  bar = score.bars[start.bar]
  staff = bar.staves[start.player]
  sounds = score.header.instruments[staff.instrument].sounds
  events = staff.voices[start.voice]
  notation
    .words(score, start, events, concert => written_pitch(concert, bar.signature.key, sounds))
    .join(" ")
}

pub spec fn music(score: Score, player: Size, row: Row) -> [[u8]] {
  require row.start < score.bars.size and player < score.header.players.size

  if has_no_notes(score.bars[row.start], player) {
    count = row.end - row.start
    return ["rest " + decimal_with_commas(count) + if count == 1 { " bar" } else { " bars" }]
  }

  range_list(0, score.bars[row.start].staves[player].voices.size)
    .map(voice => voice_line(score, Spot { bar: row.start, player, voice, event: 0 }))
}
