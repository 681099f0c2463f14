// What must never happen to a player. These are worded apart from layout.stet, so that a slip which
// is made both there and in parts.stet is still caught.
import ./bar { Event, Words }
import ./cut { Outcome }
import ./cut_report { cut_report, line, of_words, words_at }
import ./in_force { Manner }
import ./lasting { after_events, after_markings, manner_at }
import ./layout
import ./links { Head, Spot, Tie }
import ./pitch { Pitch, written_pitch }
import ./quick_changes { QuickChange, quick_changes }
import ./rows { Row, has_no_notes, rows_for }
import ./score { Score }
import ./selection { Selection }
import ./timing
import ./untouched

// Nobody plays a bar on the wrong instrument, or with the wrong mute.
pub proof fn the_named_instrument_is_the_one_to_play(score: Score, player: Size, at: Size) {
  require at < score.bars.size and player < score.header.players.size
  require not has_no_notes(score.bars[at], player)
  claim layout.in_hand(score, player, at).instrument == score.bars[at].staves[player].instrument
  claim layout.in_hand(score, player, at).mute == score.bars[at].staves[player].mute
}

// Directions are only printed above a row's first bar, so none may fall due in a later one.
pub proof fn a_rest_hides_no_direction(score: Score, player: Size, row: Row, at: Size) {
  require player < score.header.players.size and row.start < at < row.end <= score.bars.size
  require rows_for(score.bars, player).has(row)
  claim layout.directions(score, player, at).size == 0
}

// Every cue is printed, and above its own bar.
pub proof fn a_rest_hides_no_cue(score: Score, player: Size, at: Size, cue: Words) {
  require player < score.header.players.size and at < score.bars.size and score.bars[at].cue == cue
  claim any row in rows_for(score.bars, player) { row.start == at }
  claim layout.directions(score, player, at).last() == "cue \"" + cue.bytes + "\""
}

// Nobody finds out in the pit that there's no time for a mute, whether they change it on the
// instrument in their hands or put it on another.
pub proof fn a_rushed_mute_is_warned_of(score: Score, player: Size, last: Size, next: Size) {
  require player < score.header.players.size and last < next < score.bars.size
  require not has_no_notes(score.bars[last], player) and not has_no_notes(score.bars[next], player)
  require every at in last + 1..next { has_no_notes(score.bars[at], player) }

  spec from = score.bars[last].staves[player]
  spec to = score.bars[next].staves[player]

  require to.mute != if from.instrument == to.instrument { from.mute } else { none }

  claim score.instrument(next, player).seconds_to_mute is not none
  claim if quick_changes(score, player) returns quicks {
    if score.instrument(next, player).seconds_to_mute is some(seconds)
        and timing.between_notes(score, player, last, next) < 1_000_000 * seconds {
      any quick in quicks { quick.last_bar == last and quick.next_bar == next }
    }
  }
}

// Nor that there's no time for a switch, however quick the mute that comes with it.
pub proof fn a_rushed_switch_is_warned_of(score: Score, player: Size, last: Size, next: Size) {
  require player < score.header.players.size and last < next < score.bars.size
  require not has_no_notes(score.bars[last], player) and not has_no_notes(score.bars[next], player)
  require every at in last + 1..next { has_no_notes(score.bars[at], player) }
  require score.bars[last].staves[player].instrument != score.bars[next].staves[player].instrument
  require timing.between_notes(score, player, last, next)
    < 1_000_000 * score.instrument(next, player).seconds_to_switch
  claim if quick_changes(score, player) returns quicks {
    any quick in quicks { quick.last_bar == last and quick.next_bar == next }
  }
}

// Every warning is printed in the part, however close together the two instruments play.
pub proof fn no_warning_is_left_out(score: Score, player: Size, quick: QuickChange, width: Size) {
  require player < score.header.players.size
  require quick_changes(score, player).has(quick)
  claim any row in rows_for(score.bars, player) {
    row.start == quick.last_bar + 1
      and layout.row_text(score, player, row, quick_changes(score, player), width)
        .contains(layout.quick_line(score, quick))
  }
}

// Transposing doesn't pull the two ends of a tie apart, even across a change of key.
pub proof fn a_written_tie_joins_one_pitch(score: Score, tie: Tie) {
  require score.ties.has(tie)
  claim written(score, tie.start).semitones() == written(score, tie.end).semitones()
}

spec fn written(score: Score, head: Head) -> Pitch {
  spot = head.spot
  event = score.bars[spot.bar].staves[spot.player].voices[spot.voice][spot.event]
  instrument = score.header.instruments[layout.in_hand(score, spot.player, spot.bar).instrument]
  written_pitch(event.pitches[head.pitch], score.bars[spot.bar].signature.key, instrument.sounds)
}

// What a player has in force before the bar at position `at`, going only by their part. That has
// reminders, and leaves out the voices of silent bars and any switch that's never played.
spec fn as_read(score: Score, player: Size, at: Int, voice: Size, instrument: Size) -> Manner {
  require 0 <= at <= score.bars.size and player < score.header.players.size
  decreases at

  if at == 0 {
    return Manner { dynamic: none, hairpin: none, technique: :arco }
  }

  before = as_read(score, player, at - 1, voice, instrument)
  bar = score.bars[at - 1]
  if has_no_notes(bar, player) or voice >= bar.staves[player].voices.size { return before }
  after = after_events(before, layout.printed_voice(score, player, at - 1, voice))
  if layout.in_hand(score, player, at - 1).instrument == instrument { return after }
  Manner { ..after, technique: before.technique }
}

// A player who reads their part from the top plays each note as the score has it.
pub proof fn a_part_reads_as_the_score(score: Score, spot: Spot) {
  require links.is_note_at(score.bars, spot)
  claim manner_at(score.bars, spot) == after_events(
    as_read(
      score,
      spot.player,
      spot.bar,
      spot.voice,
      layout.in_hand(score, spot.player, spot.bar).instrument,
    ),
    layout.printed_voice(score, spot.player, spot.bar, spot.voice)[..spot.event + 1],
  )

  staff = score.bars[spot.bar].staves[spot.player]
  read_from_the_top(score, spot.player, spot.bar, spot.voice, staff.instrument)
  a_reminder_changes_nothing(
    staff.voices[spot.voice],
    lasting.after_bars(score.bars[..spot.bar], spot.player, spot.voice, staff.instrument),
    spot.event + 1,
  )
}

proof fn read_from_the_top(score: Score, player: Size, at: Int, voice: Size, instrument: Size) {
  require 0 <= at <= score.bars.size and player < score.header.players.size
  decreases at
  claim as_read(score, player, at, voice, instrument)
    == lasting.after_bars(score.bars[..at], player, voice, instrument)

  if at == 0 { return }
  read_from_the_top(score, player, at - 1, voice, instrument)
  earlier = score.bars[..at - 1]
  staff = score.bars[at - 1].staves[player]
  events = staff.voices.get(voice) else return
  before = lasting.after_bars(earlier, player, voice, instrument)
  if has_no_notes(score.bars[at - 1], player) {
    lasting.rests_change_nothing(before, events)
    return
  }

  own = lasting.after_bars(earlier, player, voice, staff.instrument)
  printed = layout.printed_voice(score, player, at - 1, voice)
  a_reminder_changes_nothing(events, own, events.size)
  lasting.levels_ignore_instrument(earlier, player, voice, instrument, staff.instrument)
  lasting.levels_ignore_technique(before, own, events)
  lasting.levels_ignore_technique(before, own, printed)
}

proof fn a_reminder_changes_nothing(events: [Event], before: Manner, count: Int) {
  require 0 <= count <= events.size
  claim layout.with_reminder(events, before).size == events.size
  claim after_events(before, layout.with_reminder(events, before)[..count])
    == after_events(before, events[..count])

  first = events.find_where(event => event.pitches.size > 0) else return
  printed = layout.with_reminder(events, before)
  if count <= first { return }
  lasting.rests_change_nothing(before, events[..first])
  lasting.same_from_then_on(before, printed, before, events, first + 1, count)
}

// A player who has forgotten everything can still play a note that has a reminder.
pub proof fn a_reminder_says_it_all(events: [Event], before: Manner, first: Size) {
  require events.find_where(event => event.pitches.size > 0) == first
  claim after_markings(Manner {}, layout.with_reminder(events, before)[first].markings)
    == after_events(before, events[..first + 1])

  lasting.rests_change_nothing(before, events[..first])
}

// Cutting one player never changes anybody else's part.
pub proof fn a_cut_of_one_player_changes_no_other_part(
  score: Score,
  selection: Selection,
  after: Score,
  other: Size,
  width: Size,
) {
  require selection.player is some(one) and one < score.header.players.size and other != one
  require other < score.header.players.size
  require cut.cut(score, selection) returns outcome and outcome.score == after
  require rows_for(after.bars, other) returns _ and rows_for(score.bars, other) returns _
  require quick_changes(after, other) returns _ and quick_changes(score, other) returns _
  claim rows_for(after.bars, other) == rows_for(score.bars, other)
  claim layout.part(after, other, rows_for(after.bars, other), quick_changes(after, other), width)
    == layout.part(score, other, rows_for(score.bars, other), quick_changes(score, other), width)

  untouched.same_part(after, score, other, width)
}

// No words are cut without a line in the report.
pub proof fn words_are_kept_or_reported(
  score: Score,
  selection: Selection,
  outcome: Outcome,
  spot: Spot,
  words: Words,
) {
  require if selection.player is some(one) { one < score.header.players.size }
  require cut.cut(score, selection) returns made and made == outcome
  require cut_report(score, selection, outcome) returns _
  require words_at(score, spot) == words

  spec number = score.bars[spot.bar].number

  claim (any at, bar in outcome.score.bars {
    bar.number == number and words_at(outcome.score, Spot { ..spot, bar: at }) == words
  }) or cut_report(score, selection, outcome).contains(line(number, of_words(score, spot, words)))

  // Find where the note's bar is now.
  left = score.bars.filter(
    bar => selection.passages.all(
      passage => bar.number < passage.first or bar.number > passage.last
    )
  )
  if selection.player is not none {
    prove if not selection.names(number) or selection.player != spot.player {
      words_at(outcome.score, spot) == words
    }
  } else if not selection.names(number) {
    at = left.find(score.bars[spot.bar]) else return
    prove outcome.score.bars[at].only_adds_to(score.bars[spot.bar])
    prove words_at(outcome.score, Spot { ..spot, bar: at }) == words
  }
}
