// What a player's part has to say, defined straight from the score. parts.stet is proved to write
// just this, and none of it is built into the program. A definition gives "" for a player or a bar
// that the score doesn't have, only so that it has a value for every input.
import ./bar { Event, Setup, Signature, Staff }
import ./in_force { Manner }
import ./lasting
import ./links { Spot }
import ./markings { Markings }
import ./notation { only_if }
import ./pitch { written_key, written_pitch }
import ./quick_changes { QuickChange }
import ./rows { Row, has_no_notes }
import ./score { Score }
import ./timing

// `width` is that of the column of bar numbers.
pub spec fn part(
  score: Score,
  player: Size,
  rows: [Row],
  quicks: [QuickChange],
  width: Size,
) -> [u8] {
  if player >= score.header.players.size { return "" }
  score.header.title.bytes
    + "\nPart for "
    + score.header.players[player]
    + ", at written pitch\n"
    + rows.flat_map(row => row_text(score, player, row, quicks, width))
}

pub spec fn row_text(
  score: Score,
  player: Size,
  row: Row,
  quicks: [QuickChange],
  width: Size,
) -> [u8] {
  if row.end > score.bars.size or player >= score.header.players.size { return "" }
  margin = " ".bytes.repeat(width + 3)
  quick = quicks.first_where(each => each.last_bar + 1 == row.start)
  lines_above(score, player, row.start, quick, margin)
    + numbered(label(score, row), music(score, player, row), width)
}

pub spec fn lines_above(
  score: Score,
  player: Size,
  at: Size,
  quick: QuickChange?,
  margin: [u8],
) -> [u8] {
  require at < score.bars.size and player < score.header.players.size

  stated = directions(score, player, at)
  cut_line(score, at, margin)
    + (if stated.size > 0 { "\n" + margin + stated.join(", ") + "\n" } else { "" })
    + if quick is some(found) { margin + quick_line(score, found) } else { "" }
}

spec fn cut_line(score: Score, at: Size, margin: [u8]) -> [u8] {
  require at < score.bars.size

  if at == 0 or score.bars[at].number == score.bars[at - 1].number + 1 { return "" }
  "\n"
    + margin
    + "CUT from the end of bar "
    + signed_decimal(score.bars[at - 1].number)
    + " to bar "
    + signed_decimal(score.bars[at].number)
    + "\n"
}

pub spec fn quick_line(score: Score, quick: QuickChange) -> [u8] {
  "QUICK: " + warning(score, quick) + "\n"
}

pub spec fn warning(score: Score, quick: QuickChange) -> [u8] {
  if max(quick.last_bar, quick.next_bar) >= score.bars.size
      or quick.player >= score.header.players.size {
    return ""
  }

  last = score.bars[quick.last_bar]
  next = score.bars[quick.next_bar]
  from = last.staves[quick.player]
  to = next.staves[quick.player]
  tenths = quick.time.ms() / 100
  ("only " + signed_decimal(tenths / 10) + "." + signed_decimal(tenths % 10) + "s")
    + (" between " + played_on(score, from) + " in bar " + signed_decimal(last.number))
    + (" and " + played_on(score, to) + " in bar " + signed_decimal(next.number))
    + (", which needs " + signed_decimal(timing.seconds_needed(score, from, to)) + "s")
}

spec fn played_on(score: Score, staff: Staff) -> [u8] {
  require staff.instrument < score.header.instruments.size

  score.header.instruments[staff.instrument].name.bytes
    + if staff.mute is some(mute) { " with " + mute.bytes + " mute" } else { "" }
}

// The instrument and mute that the part has told the player to hold by the bar at position `at`.
pub spec fn in_hand(score: Score, player: Size, at: Int) -> Setup {
  require 0 <= at <= score.bars.size and player < score.header.players.size
  decreases score.bars.size - at
  claim result.instrument < score.header.instruments.size

  if at == score.bars.size {
    last = score.bars.find_last_where(bar => not has_no_notes(bar, player))
      else return Setup { instrument: score.bars[0].staves[player].instrument, mute: none }
    return score.bars[last].staves[player].setup()
  }

  if has_no_notes(score.bars[at], player) { return in_hand(score, player, at + 1) }
  score.bars[at].staves[player].setup()
}

pub spec fn signature(score: Score, player: Size, at: Size) -> Signature {
  require at < score.bars.size and player < score.header.players.size

  concert = score.bars[at].signature
  sounds = score.header.instruments[in_hand(score, player, at).instrument].sounds
  Signature { ..concert, key: written_key(concert.key, sounds) }
}

pub spec fn directions(score: Score, player: Size, at: Size) -> [[u8]] {
  require at < score.bars.size and player < score.header.players.size

  held = in_hand(score, player, at)
  name = score.header.instruments[held.instrument].name.bytes
  is_picked_up = at == 0 or held.instrument != in_hand(score, player, at - 1).instrument
  mute_before = if is_picked_up { none } else { in_hand(score, player, at - 1).mute }
  before = if at > 0 { signature(score, player, at - 1) } else { none }
  (if score.bars[at].mark is some(mark) { ["[" + mark.bytes + "]"] } else { [] })
    + only_if(at == 0, "on " + name)
    + only_if(at > 0 and is_picked_up, "switch to " + name)
    + only_if(
      held.mute != mute_before,
      if held.mute is some(mute) { mute.bytes + " mute" } else { "mute off" },
    )
    + notation.changes(before, signature(score, player, at))
    + if score.bars[at].cue is some(cue) { ["cue \"" + cue.bytes + "\""] } else { [] }
}

pub spec fn label(score: Score, row: Row) -> [u8] {
  require row.end <= score.bars.size

  first = signed_decimal(score.bars[row.start].number)
  if row.end == row.start + 1 {
    first
  } else {
    first + "-" + signed_decimal(score.bars[row.end - 1].number)
  }
}

// Only the first of a row's lines has its bar numbers.
pub spec fn numbered(numbers: [u8], lines: [[u8]], width: Size) -> [u8] {
  range_list(0, lines.size).flat_map(
    at => (if at == 0 { numbers } else { "" }).pad_start(width, ' ') + " | " + lines[at] + "\n"
  )
}

// Whether the voice's next note, from the bar at position `at` on, is its first since a switch was
// announced or the player had eight silent bars. The top of the part counts too, which shows
// nothing, since all that's in force on a voice's first note is written on it.
pub spec fn is_reminder_due(score: Score, player: Size, at: Int, voice: Size) -> Bool {
  require 0 <= at < score.bars.size and player < score.header.players.size
  decreases at

  at == 0
    or in_hand(score, player, at).instrument != in_hand(score, player, at - 1).instrument
    or (at >= 8 and every rest in at - 8..at { has_no_notes(score.bars[rest], player) })
    or (not plays_voice(score.bars[at - 1].staves[player], voice)
      and is_reminder_due(score, player, at - 1, voice))
}

pub spec fn plays_voice(staff: Staff, voice: Size) -> Bool {
  voice < staff.voices.size and any event in staff.voices[voice] { event.pitches.size > 0 }
}

// The first note also shows the dynamic, hairpin and any pizz that it's played with.
pub spec fn with_reminder(events: [Event], before: Manner) -> [Event] {
  first = events.find_where(event => event.pitches.size > 0) else return events
  own = events[first].markings
  manner = lasting.after_markings(before, own)
  shown = Markings {
    dynamic: manner.dynamic,
    hairpin: manner.hairpin,
    technique: if manner.technique == :pizz { :pizz } else { own.technique },
    words: own.words,
  }

  events[..first] + [Event { ..events[first], markings: shown }] + events[first + 1..]
}

pub spec fn printed_voice(score: Score, player: Size, at: Size, voice: Size) -> [Event] {
  require at < score.bars.size and player < score.header.players.size
  require voice < score.bars[at].staves[player].voices.size

  staff = score.bars[at].staves[player]
  if not is_reminder_due(score, player, at, voice) { return staff.voices[voice] }
  with_reminder(
    staff.voices[voice],
    lasting.after_bars(score.bars[..at], player, voice, staff.instrument),
  )
}

pub spec fn voice_line(score: Score, start: Spot) -> [u8] {
  require start.bar < score.bars.size and start.player < score.header.players.size
  require start.voice < score.bars[start.bar].staves[start.player].voices.size

  bar = score.bars[start.bar]
  staff = bar.staves[start.player]
  sounds = score.header.instruments[staff.instrument].sounds
  events = printed_voice(score, start.player, start.bar, start.voice)
  notation
    .of_events(score, start, events, concert => written_pitch(concert, bar.signature.key, sounds))
    .join(" ")
}

pub spec fn music(score: Score, player: Size, row: Row) -> [[u8]] {
  require row.start < score.bars.size and player < score.header.players.size

  if has_no_notes(score.bars[row.start], player) {
    count = row.end - row.start
    return ["rest " + decimal_with_commas(count) + if count == 1 { " bar" } else { " bars" }]
  }

  range_list(0, score.bars[row.start].staves[player].voices.size)
    .map(voice => voice_line(score, Spot { bar: row.start, player, voice, event: 0 }))
}
