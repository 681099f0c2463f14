// How long each marking lasts. The claims about cuts, ties and reminders use these definitions, and
// none of them is built into the program.
import ./bar { Bar, Event, Staff }
import ./in_force { Manner }
import ./links { Spot }
import ./markings { Markings }

// A dynamic lasts until the next, a hairpin until the next dynamic or hairpin, and pizz or arco
// until the next of those.
pub spec fn after_markings(before: Manner, written: Markings) -> Manner {
  ends_hairpin = written.dynamic is not none or written.hairpin is not none
  Manner {
    dynamic: if written.dynamic is none { before.dynamic } else { written.dynamic },
    hairpin: if ends_hairpin { written.hairpin } else { before.hairpin },
    technique: if written.technique is some(technique) { technique } else { before.technique },
  }
}

pub spec fn after_events(before: Manner, events: [Event]) -> Manner {
  last = events.last() else return before
  after_markings(after_events(before, events[..events.size - 1]), last.markings)
}

pub proof fn rests_change_nothing(before: Manner, events: [Event]) {
  require every event in events { event.pitches.size == 0 }
  claim after_events(before, events) == before
}

// Two voices that agree after `start` events, and then have the same ones, agree after `end`.
pub proof fn same_from_then_on(
  first: Manner,
  these: [Event],
  second: Manner,
  those: [Event],
  start: Int,
  end: Int,
) {
  require 0 <= start <= end <= these.size and these.size == those.size
  require after_events(first, these[..start]) == after_events(second, those[..start])
  require every at in start..end { these[at] == those[at] }
  decreases end
  claim after_events(first, these[..end]) == after_events(second, those[..end])

  if end > start {
    same_from_then_on(first, these, second, those, start, end - 1)
  }
}

pub proof fn levels_ignore_technique(first: Manner, second: Manner, events: [Event]) {
  require first.dynamic == second.dynamic and first.hairpin == second.hairpin
  claim after_events(first, events).dynamic == after_events(second, events).dynamic
  claim after_events(first, events).hairpin == after_events(second, events).hairpin
}

// Pizz and arco only count on the instrument that they're written for.
pub spec fn after_staff(before: Manner, staff: Staff, voice: Size, instrument: Size) -> Manner {
  events = staff.voices.get(voice) else return before
  after = after_events(before, events)
  if staff.instrument == instrument {
    after
  } else {
    Manner { ..after, technique: before.technique }
  }
}

// How a voice's next note would be played, if it were on `instrument` and had no markings.
pub spec fn after_bars(bars: [Bar], player: Size, voice: Size, instrument: Size) -> Manner {
  last = bars.last() else return Manner { dynamic: none, hairpin: none, technique: :arco }
  before = after_bars(bars[..bars.size - 1], player, voice, instrument)
  staff = last.staves.get(player) else return before
  after_staff(before, staff, voice, instrument)
}

pub proof fn levels_ignore_instrument(
  bars: [Bar],
  player: Size,
  voice: Size,
  first: Size,
  second: Size,
) {
  claim after_bars(bars, player, voice, first).dynamic
    == after_bars(bars, player, voice, second).dynamic
  claim after_bars(bars, player, voice, first).hairpin
    == after_bars(bars, player, voice, second).hairpin

  last = bars.last() else return
  earlier = bars[..bars.size - 1]
  levels_ignore_instrument(earlier, player, voice, first, second)
  if last.staves.get(player) is some(staff) and staff.voices.get(voice) is some(events) {
    levels_ignore_technique(
      after_bars(earlier, player, voice, first),
      after_bars(earlier, player, voice, second),
      events,
    )
  }
}

// How the note at `spot` is played.
pub spec fn manner_at(bars: [Bar], spot: Spot) -> Manner {
  require links.event_at(bars, spot) is not none

  staff = bars[spot.bar].staves[spot.player]
  before = after_bars(bars[..spot.bar], spot.player, spot.voice, staff.instrument)
  after_events(before, staff.voices[spot.voice][..spot.event + 1])
}
