// What must never happen to a player. These are worded apart from layout.stet, so that a slip which
// is made both there and in parts.stet is still caught.
import ./layout
import ./links { Head, Tie }
import ./pitch { Pitch, written_pitch }
import ./rows { Row, has_no_notes, rows_for }
import ./score { Score }
import ./switches { QuickSwitch, quick_switches }

// Nobody plays a bar on the wrong instrument, or with the wrong mute.
pub proof fn the_named_instrument_is_the_one_to_play(score: Score, player: Size, at: Size) {
  require at < score.bars.size and player < score.header.players.size
  require not has_no_notes(score.bars[at], player)
  claim layout.in_hand(score, player, at).instrument == score.bars[at].staves[player].instrument
  claim layout.in_hand(score, player, at).mute == score.bars[at].staves[player].mute
}

// Directions are only printed above a row's first bar, so none may fall due in a later one.
pub proof fn a_rest_hides_no_direction(score: Score, player: Size, row: Row, at: Size) {
  require player < score.header.players.size and row.start < at < row.end <= score.bars.size
  require rows_for(score.bars, player).has(row)
  claim layout.directions(score, player, at).size == 0
}

// Every warning is printed in the part, however close together the two instruments play.
pub proof fn no_warning_is_left_out(score: Score, player: Size, quick: QuickSwitch, width: Size) {
  require player < score.header.players.size
  require quick_switches(score, player).has(quick)
  claim any row in rows_for(score.bars, player) {
    row.start == quick.last_bar + 1
      and layout.row_text(score, player, row, quick_switches(score, player), width)
        .contains(layout.quick_line(score, quick))
  }
}

// Transposing doesn't pull the two ends of a tie apart, even across a change of key.
pub proof fn a_written_tie_joins_one_pitch(score: Score, tie: Tie) {
  require score.ties.has(tie)
  claim written(score, tie.start).semitones() == written(score, tie.end).semitones()
}

spec fn written(score: Score, head: Head) -> Pitch {
  spot = head.spot
  event = score.bars[spot.bar].staves[spot.player].voices[spot.voice][spot.event]
  instrument = score.header.instruments[layout.in_hand(score, spot.player, spot.bar).instrument]
  written_pitch(event.pitches[head.pitch], score.bars[spot.bar].signature.key, instrument.sounds)
}
