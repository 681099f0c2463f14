// Writes one player's part, at written pitch.
import ./bar { Setup, Signature, cue_text }
import ./layout
import ./links { Spot }
import ./pitch { written_key, written_pitch }
import ./quick_changes { QuickChange, quick_changes }
import ./reminders { Reminded, reminded_voices }
import ./rows { Row, rows_for }
import ./score { Score }
import ./writer { LinkIndex, signature_changes, voice_text }

pub fn part_text(score: Score, player: Size, index: LinkIndex) -> Text {
  proved require index.score == score

  // The text is just what layout.stet describes, for some width of the column of bar numbers.
  claim any columns: Size {
    result == layout.part(
      score,
      player,
      rows_for(score.bars, player),
      quick_changes(score, player),
      columns,
    )
  }

  rows = rows_for(score.bars, player)
  held = setups_to_hold(score, player)
  reminded = reminded_voices(score, player, held.setups)
  warnings = Map.of(quick_changes(score, player), quick => (quick.last_bar + 1, quick))
  width = rows.map(row => label(score, row).size).max() else panic("a score has a bar")
  margin = " ".repeat(width + 3)
  var text = "{score.header.title}\nPart for {score.header.players[player]}, at written pitch\n"
  spec heading = text
  spec quicks = quick_changes(score, player)
  for done, row in rows {
    invariant text
      == heading
        + rows[..done].flat_map(each => layout.row_text(score, player, each, quicks, width))

    spec before = text
    prove warnings.get(row.start) == quicks.first_where(each => each.last_bar + 1 == row.start)
    add_lines_above(edit text, score, held, row.start, warnings.get(row.start), margin)
    add_music(edit text, label(score, row), music_lines(score, player, row, index, reminded), width)
    prove text == before + layout.row_text(score, player, row, quicks, width)
  }

  prove text == layout.part(score, player, rows, quicks, width)
  text
}

fn add_lines_above(
  edit text: Text,
  score: Score,
  held: Held,
  at: Size,
  warning: QuickChange?,
  margin: Str,
) {
  proved require held.is_for(score)
  claim text == old text + layout.lines_above(score, held.player, at, warning, margin)

  bar = score.bars[at]
  if score.bars.get(at - 1) is some(before) and not bar.directly_follows(before) {
    text.add("\n{margin}CUT from the end of bar {before.number} to bar {bar.number}\n")
  }

  stated = directions(score, held, at)
  if not stated.is_empty() { text.add("\n{margin}{stated.join(", ")}\n") }
  if warning is some(quick) { text.add("{margin}QUICK: {quick.text(score)}\n") }
}

fn add_music(edit text: Text, numbers: Str, lines: [Text], width: Size) {
  claim text == old text + layout.numbered(numbers, lines, width)

  for at, line in lines {
    text.add("{(if at == 0 { numbers } else { "" }).pad_start(width)} | {line}\n")
  }
}

// An instrument and a mute for each of a player's bars.
type Held { player: Size, setups: List<Setup> }

spec fn Held.is_for(self, score: Score) -> Bool {
  @player < score.header.players.size
    and @setups.size == score.bars.size
    and every at, setup in @setups { setup == layout.in_hand(score, @player, at) }
}

// Returns a setup for each bar. In a rest that's the one that's played next, so the player hears
// of a change as early as possible, and never of one whose notes have all been cut.
fn setups_to_hold(score: Score, player: Size) -> Held {
  claim result.player == player and result.is_for(score)

  last_played = score.bars.last_where(bar => not bar.staves[player].is_silent())
  var next = last_played.map(bar => bar.staves[player].setup())
    else Setup { instrument: score.bars[0].staves[player].instrument }
  var held = List<Setup>()
  for at, bar in reverse score.bars {
    invariant next == layout.in_hand(score, player, at) and held.size == score.bars.size - at
    invariant every back, setup in held {
      setup == layout.in_hand(score, player, score.bars.size - 1 - back)
    }

    if not bar.staves[player].is_silent() { next = bar.staves[player].setup() }
    held.push(next)
  }

  Held { player, setups: held.reversed() }
}

// Lists what's written above the bar at position `at`.
fn directions(score: Score, held: Held, at: Size) -> List<Text> {
  proved require held.is_for(score)
  claim result == layout.directions(score, held.player, at)

  var stated = List<Text>()
  if score.bars[at].mark is some(mark) { stated.push("[{mark}]") }
  setup = held.setups[at]
  name = score.header.instruments[setup.instrument].name
  if at == 0 {
    stated.push("on {name}")
  } else if setup.instrument != held.setups[at - 1].instrument {
    stated.push("switch to {name}")
  }

  if setup.states_mute(held.setups.get(at - 1)) { stated.push(setup.mute_text()) }
  before = if at > 0 { written_signature(score, held, at - 1) } else { none }
  stated += signature_changes(before, written_signature(score, held, at))
  if score.bars[at].cue is some(cue) { stated.push(cue_text(cue)) }
  stated
}

fn written_signature(score: Score, held: Held, at: Size) -> Signature {
  proved require held.is_for(score)
  claim result == layout.signature(score, held.player, at)

  concert = score.bars[at].signature
  Signature {
    ..concert,
    key: written_key(concert.key, score.header.instruments[held.setups[at].instrument].sounds),
  }
}

fn label(score: Score, row: Row) -> Text {
  claim result == layout.label(score, row)

  first = score.bars[row.start].number
  last = score.bars[row.end - 1].number
  if first == last { "{first}" } else { "{first}-{last}" }
}

// Returns a line for each voice, or just one for a rest.
fn music_lines(
  score: Score,
  player: Size,
  row: Row,
  index: LinkIndex,
  reminded: Reminded,
) -> List<Text> {
  proved require index.score == score and reminders.is_for(reminded, score, player, score.bars.size)
  claim result == layout.music(score, player, row)

  bar = score.bars[row.start]
  staff = bar.staves[player]
  if staff.is_silent() {
    return ["rest {(row.end - row.start).with_noun("bar", "bars")}"]
  }

  List.filled_by(staff.voices.size, voice => {
    voice_line(score, Spot { bar: row.start, player, voice, event: 0 }, index, reminded)
  })
}

fn voice_line(score: Score, start: Spot, index: LinkIndex, reminded: Reminded) -> Text {
  proved require index.score == score
    and reminders.is_for(reminded, score, start.player, score.bars.size)
  require start.voice < score.bars[start.bar].staves[start.player].voices.size
  claim result == layout.voice_line(score, start)

  bar = score.bars[start.bar]
  sounds = score.instrument(start.bar, start.player).sounds
  events = reminded.get((start.bar, start.voice)) else bar.staves[start.player].voices[start.voice]
  voice_text(events, start, index, concert => written_pitch(concert, bar.signature.key, sounds))
}
