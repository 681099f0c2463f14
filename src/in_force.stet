// Follows the markings that last beyond their note.
import ./bar { Bar, Event, Staff }
import ./links { Spot }
import ./markings { Dynamic, Hairpin, Markings, Technique }

// How a note is played, whether that's written on it or was written earlier.
pub data Manner { dynamic: Dynamic? = none, hairpin: Hairpin? = none, technique: Technique = :arco }

pub fn Manner.after(self, written: Markings) -> Manner {
  Manner {
    dynamic: written.dynamic else @dynamic,
    hairpin: if written.dynamic is none { written.hairpin else @hairpin } else { written.hairpin },
    technique: written.technique else @technique,
  }
}

// What's in force for one player, after the staves that it has followed.
pub type InForce {
  levels: Map<Size, (Dynamic?, Hairpin?)> = Map(),   // by voice
  techniques: Map<(Size, Size), Technique> = Map(),  // by voice and instrument
}

pub fn InForce.new() -> InForce { InForce {} }

pub fn InForce.manner(self, voice: Size, instrument: Size) -> Manner {
  (dynamic, hairpin) = @levels.get(voice) else (none, none)
  Manner { dynamic, hairpin, technique: @techniques.get((voice, instrument)) else :arco }
}

pub fn InForce.follow(edit self, staff: Staff) {
  for voice, events in staff.voices {
    before = @manner(voice, staff.instrument)
    var after = before
    for event in events { after = after.after(event.markings) }
    if after == before { continue }
    @levels[voice] = (after.dynamic, after.hairpin)
    @techniques[(voice, staff.instrument)] = after.technique
  }
}

// This searches back to the last pizz or arco, so asking it of every note would be slow.
pub fn technique_at(bars: [Bar], spot: Spot) -> Technique {
  require links.event_at(bars, spot) is not none

  here = bars[spot.bar].staves[spot.player]
  if last_technique(here.voices[spot.voice][..spot.event + 1]) is some(found) { return found }
  for at in reverse 0..spot.bar {
    staff = bars[at].staves.get(spot.player) else continue
    if staff.instrument != here.instrument { continue }
    events = staff.voices.get(spot.voice) else continue
    if last_technique(events) is some(found) { return found }
  }

  :arco
}

fn last_technique(events: [Event]) -> Technique? {
  events.last_where(event => event.markings.technique is not none)?.markings.technique
}
