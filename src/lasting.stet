// How long each marking lasts. The claims about cuts, ties and reminders use these definitions, and
// none of them is built into the program.
import ./bar { Bar, Event, Staff }
import ./in_force { Manner }
import ./links { Spot }
import ./markings { Markings }

// A dynamic lasts until the next, a hairpin until the next dynamic or hairpin, and pizz or arco
// until the next of those.
pub spec fn after_markings(before: Manner, written: Markings) -> Manner {
  ends_hairpin = written.dynamic is not none or written.hairpin is not none
  Manner {
    dynamic: if written.dynamic is none { before.dynamic } else { written.dynamic },
    hairpin: if ends_hairpin { written.hairpin } else { before.hairpin },
    technique: if written.technique is some(technique) { technique } else { before.technique },
  }
}

pub spec fn after_events(before: Manner, events: [Event]) -> Manner {
  last = events.last() else return before
  after_markings(after_events(before, events[..events.size - 1]), last.markings)
}

// Pizz and arco only count on the instrument that they're written for.
pub spec fn after_staff(before: Manner, staff: Staff, voice: Size, instrument: Size) -> Manner {
  events = staff.voices.get(voice) else return before
  after = after_events(before, events)
  if staff.instrument == instrument {
    after
  } else {
    Manner { ..after, technique: before.technique }
  }
}

// How a voice's next note would be played, if it were on `instrument` and had no markings.
pub spec fn after_bars(bars: [Bar], player: Size, voice: Size, instrument: Size) -> Manner {
  last = bars.last() else return Manner { dynamic: none, hairpin: none, technique: :arco }
  before = after_bars(bars[..bars.size - 1], player, voice, instrument)
  staff = last.staves.get(player) else return before
  after_staff(before, staff, voice, instrument)
}

// How the note at `spot` is played.
pub spec fn manner_at(bars: [Bar], spot: Spot) -> Manner {
  require links.event_at(bars, spot) is not none

  staff = bars[spot.bar].staves[spot.player]
  before = after_bars(bars[..spot.bar], spot.player, spot.voice, staff.instrument)
  after_events(before, staff.voices[spot.voice][..spot.event + 1])
}
