// A part only depends on the bars' headings and on its own player's music, so it can't be changed
// by cutting somebody else. None of this is built into the program.
import ./bar { Bar, Event }
import ./lasting { after_bars }
import ./layout
import ./links { Head, Spot }
import ./notation
import ./pitch { ConcertPitch, Pitch, written_pitch }
import ./quick_changes { QuickChange, quick_changes }
import ./rows { Row, has_no_notes, rows_for }
import ./score { Score }
import ./timing

// The two scores can only differ in what other players have.
pub spec fn is_same_for(now: Score, was: Score, player: Size) -> Bool {
  now.header == was.header
    and are_same_for(now.bars, was.bars, player)
    and (every head: Head {
      if head.spot.player == player {
        now.ties.any(tie => tie.start == head) == was.ties.any(tie => tie.start == head)
      }
    })
    and every spot: Spot {
      if spot.player == player {
        now.slurs.count(slur => slur.start == spot) == was.slurs.count(slur => slur.start == spot)
          and now.slurs.count(slur => slur.end == spot) == was.slurs.count(slur => slur.end == spot)
      }
    }
}

pub spec fn are_same_for(now: [Bar], was: [Bar], player: Size) -> Bool {
  now.size == was.size and every at, bar in now {
    bar.number == was[at].number
      and bar.mark == was[at].mark
      and bar.cue == was[at].cue
      and bar.signature == was[at].signature
      and bar.staves.get(player) == was[at].staves.get(player)
  }
}

pub proof fn same_markings_in_force(now: [Bar], was: [Bar], player: Size) {
  require are_same_for(now, was, player)
  decreases now.size
  claim every voice: Size, instrument: Size {
    after_bars(now, player, voice, instrument) == after_bars(was, player, voice, instrument)
  }

  if now.size > 0 {
    same_markings_in_force(now[..now.size - 1], was[..was.size - 1], player)
  }
}

proof fn same_silences(now: Score, was: Score, player: Size) {
  require player < was.header.players.size and is_same_for(now, was, player)
  claim every at, bar in now.bars {
    bar.staves[player] == was.bars[at].staves[player]
      and has_no_notes(bar, player) == has_no_notes(was.bars[at], player)
  }
}

proof fn same_in_hand(now: Score, was: Score, player: Size, at: Int) {
  require player < was.header.players.size and is_same_for(now, was, player)
  require 0 <= at <= was.bars.size
  decreases was.bars.size - at
  claim layout.in_hand(now, player, at) == layout.in_hand(was, player, at)

  same_silences(now, was, player)
  if at < was.bars.size { same_in_hand(now, was, player, at + 1) }
}

proof fn same_reminders(now: Score, was: Score, player: Size, at: Int, voice: Size) {
  require player < was.header.players.size and is_same_for(now, was, player)
  require 0 <= at < was.bars.size
  decreases at
  claim layout.is_reminder_due(now, player, at, voice)
    == layout.is_reminder_due(was, player, at, voice)

  if at == 0 { return }
  same_silences(now, was, player)
  same_in_hand(now, was, player, at)
  same_reminders(now, was, player, at - 1, voice)
}

proof fn same_event_texts(
  now: Score,
  was: Score,
  start: Spot,
  events: [Event],
  shown: fn(ConcertPitch) -> Pitch,
) {
  require is_same_for(now, was, start.player)
  claim notation.of_events(now, start, events, shown)
    == notation.of_events(was, start, events, shown)

  prove every at, event in events {
    notation.heads(now, Spot { ..start, event: at }, event, shown)
      == notation.heads(was, Spot { ..start, event: at }, event, shown)
  }
}

proof fn same_voice_line(now: Score, was: Score, start: Spot) {
  require start.player < was.header.players.size and is_same_for(now, was, start.player)
  require start.bar < was.bars.size
    and start.voice < was.bars[start.bar].staves[start.player].voices.size
  claim layout.voice_line(now, start) == layout.voice_line(was, start)

  same_reminders(now, was, start.player, start.bar, start.voice)
  same_markings_in_force(now.bars[..start.bar], was.bars[..start.bar], start.player)
  key = was.bars[start.bar].signature.key
  sounds = was.instrument(start.bar, start.player).sounds
  events = layout.printed_voice(was, start.player, start.bar, start.voice)
  same_event_texts(now, was, start, events, concert => written_pitch(concert, key, sounds))
}

proof fn same_row_text(
  now: Score,
  was: Score,
  player: Size,
  row: Row,
  quicks: [QuickChange],
  width: Size,
) {
  require player < was.header.players.size and is_same_for(now, was, player)
  require every quick in quicks { quick.player == player }
  claim layout.row_text(now, player, row, quicks, width)
    == layout.row_text(was, player, row, quicks, width)

  if row.end > was.bars.size { return }
  same_silences(now, was, player)
  same_in_hand(now, was, player, row.start)
  if row.start > 0 { same_in_hand(now, was, player, row.start - 1) }
  prove layout.directions(now, player, row.start) == layout.directions(was, player, row.start)
  prove every quick in quicks { layout.warning(now, quick) == layout.warning(was, quick) }
  prove every voice in 0..was.bars[row.start].staves[player].voices.size {
    layout.voice_line(now, Spot { bar: row.start, player, voice, event: 0 })
      == layout.voice_line(was, Spot { bar: row.start, player, voice, event: 0 })
  } by {
    same_voice_line(now, was, Spot { bar: row.start, player, voice, event: 0 })
  }

  prove layout.music(now, player, row) == layout.music(was, player, row)
}

proof fn same_row(now: Score, was: Score, player: Size, these: [Row], those: [Row], at: Int) {
  require player < was.header.players.size and is_same_for(now, was, player)
  require these == rows_for(now.bars, player) and those == rows_for(was.bars, player)
  require 0 <= at < these.size
  decreases at
  claim at < those.size and these[at] == those[at]

  if at > 0 { same_row(now, was, player, these, those, at - 1) }

  // If one row ended sooner, the next would begin inside the other's group of silent bars.
  if those[at].end < these[at].end {
    prove at + 1 < those.size and those[at + 1].start == those[at].end
    prove those.has(those[at + 1]) and these.has(these[at])
    prove has_no_notes(now.bars[those[at].end - 1], player)
      and has_no_notes(now.bars[those[at].end], player)
  } else if these[at].end < those[at].end {
    prove at + 1 < these.size and these[at + 1].start == these[at].end
    prove these.has(these[at + 1]) and those.has(those[at])
    prove has_no_notes(was.bars[these[at].end - 1], player)
      and has_no_notes(was.bars[these[at].end], player)
  }
}

proof fn same_time(now: Score, was: Score, player: Size, last: Int, next: Int) {
  require player < was.header.players.size and is_same_for(now, was, player)
  require 0 <= last < next < was.bars.size
  claim timing.between_notes(now, player, last, next)
    == timing.between_notes(was, player, last, next)
  claim timing.is_rushed(now, player, last, next) == timing.is_rushed(was, player, last, next)

  same_silences(now, was, player)
}

proof fn same_warnings(
  now: Score,
  was: Score,
  player: Size,
  these: [QuickChange],
  those: [QuickChange],
) {
  require player < was.header.players.size and is_same_for(now, was, player)
  require these == quick_changes(now, player) and those == quick_changes(was, player)
  claim every quick in these { those.has(quick) } by {
    same_time(now, was, player, quick.last_bar, quick.next_bar)
  }
}

pub proof fn same_part(now: Score, was: Score, player: Size, width: Size) {
  require player < was.header.players.size and is_same_for(now, was, player)
  require rows_for(now.bars, player) returns _ and rows_for(was.bars, player) returns _
  require quick_changes(now, player) returns _ and quick_changes(was, player) returns _
  claim rows_for(now.bars, player) == rows_for(was.bars, player)
  claim layout.part(now, player, rows_for(now.bars, player), quick_changes(now, player), width)
    == layout.part(was, player, rows_for(was.bars, player), quick_changes(was, player), width)

  new_rows = rows_for(now.bars, player)
  old_rows = rows_for(was.bars, player)

  // Each new row is an old one, and there are as many.
  prove every at, row in new_rows { at < old_rows.size and row == old_rows[at] } by {
    same_row(now, was, player, new_rows, old_rows, at)
  }

  same_row(was, now, player, old_rows, new_rows, old_rows.size - 1)

  // Both lists have the same warnings, in order.
  new_quicks = quick_changes(now, player)
  old_quicks = quick_changes(was, player)
  same_warnings(now, was, player, new_quicks, old_quicks)
  same_warnings(was, now, player, old_quicks, new_quicks)
  same_members_sorted(new_quicks, old_quicks, (early, late) => early.last_bar < late.last_bar)

  prove every row in old_rows {
    layout.row_text(now, player, row, old_quicks, width)
      == layout.row_text(was, player, row, old_quicks, width)
  } by {
    same_row_text(now, was, player, row, old_quicks, width)
  }
}
