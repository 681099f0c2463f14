// Writes one player's part, at written pitch.
import ./bar { Signature }
import ./links { Spot }
import ./layout
import ./pitch { written_key, written_pitch }
import ./rows { Row, rows_for }
import ./score { Score }
import ./switches { quick_switches }
import ./writer { LinkIndex, signature_changes, voice_text }

pub fn part_text(score: Score, player: Size, index: LinkIndex) -> Text {
  proved require index.score == score

  rows = rows_for(score.bars, player)
  held = instruments_to_hold(score, player)
  warnings = Map.of(quick_switches(score, player), quick => (quick.last_bar + 1, quick))
  width = rows.map(row => label(score, row).size).max() else panic("a score has a bar")
  margin = " ".repeat(width + 3)
  var text = "{score.header.title}\nPart for {score.header.players[player]}, at written pitch\n"
  for row in rows {
    bar = score.bars[row.start]
    if score.bars.get(row.start - 1) is some(before) and not bar.directly_follows(before) {
      text.add("\n{margin}CUT from the end of bar {before.number} to bar {bar.number}\n")
    }

    stated = directions(score, held, row.start)
    if not stated.is_empty() { text.add("\n{margin}{stated.join(", ")}\n") }
    if warnings.get(row.start) is some(quick) { text.add("{margin}QUICK: {quick.text(score)}\n") }
    for at, line in music_lines(score, player, row, index) {
      text.add("{(if at == 0 { label(score, row) } else { "" }).pad_start(width)} | {line}\n")
    }
  }

  text
}

// Returns an instrument for each bar. In a rest that's the one that's played next, so the player
// hears of a switch as early as possible, and never of one whose notes have all been cut.
fn instruments_to_hold(score: Score, player: Size) -> List<Size> {
  last_played = score.bars.last_where(bar => not bar.staves[player].is_silent()) else score.bars[0]
  var next = last_played.staves[player].instrument, held = List<Size>()
  for bar in reverse score.bars {
    if not bar.staves[player].is_silent() { next = bar.staves[player].instrument }
    held.push(next)
  }

  held.reversed()
}

// Lists what's written above the bar at position `at`.
fn directions(score: Score, held: [Size], at: Size) -> List<Text> {
  var stated = List<Text>()
  if score.bars[at].mark is some(mark) { stated.push("[{mark}]") }
  name = score.header.instruments[held[at]].name
  if at == 0 {
    stated.push("on {name}")
  } else if held[at] != held[at - 1] {
    stated.push("switch to {name}")
  }

  before = if at > 0 { written_signature(score, held, at - 1) } else { none }
  stated + signature_changes(before, written_signature(score, held, at))
}

fn written_signature(score: Score, held: [Size], at: Size) -> Signature {
  concert = score.bars[at].signature
  Signature { ..concert, key: written_key(concert.key, score.header.instruments[held[at]].sounds) }
}

fn label(score: Score, row: Row) -> Text {
  first = score.bars[row.start].number
  last = score.bars[row.end - 1].number
  if first == last { "{first}" } else { "{first}-{last}" }
}

// Returns a line for each voice, or just one for a rest.
fn music_lines(score: Score, player: Size, row: Row, index: LinkIndex) -> List<Text> {
  proved require index.score == score
  claim result == layout.music(score, player, row)

  bar = score.bars[row.start]
  staff = bar.staves[player]
  if staff.is_silent() {
    return ["rest {(row.end - row.start).with_noun("bar", "bars")}"]
  }

  List.filled_by(staff.voices.size, voice => {
    voice_line(score, Spot { bar: row.start, player, voice, event: 0 }, index)
  })
}

fn voice_line(score: Score, start: Spot, index: LinkIndex) -> Text {
  proved require index.score == score
  claim result == layout.voice_line(score, start)

  bar = score.bars[start.bar]
  sounds = score.instrument(start.bar, start.player).sounds
  events = bar.staves[start.player].voices[start.voice]
  voice_text(events, start, index, concert => written_pitch(concert, bar.signature.key, sounds))
}
