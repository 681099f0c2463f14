// Follows the markings that last beyond their note.
import ./bar { Bar, Event, Staff }
import ./lasting
import ./links { Spot }
import ./markings { Dynamic, Hairpin, Markings, Technique }

// How a note is played, whether that's written on it or was written earlier.
pub data Manner { dynamic: Dynamic? = none, hairpin: Hairpin? = none, technique: Technique = :arco }

pub fn Manner.after(self, written: Markings) -> Manner {
  claim result == lasting.after_markings(self, written)

  Manner {
    dynamic: written.dynamic else @dynamic,
    hairpin: if written.dynamic is none { written.hairpin else @hairpin } else { written.hairpin },
    technique: written.technique else @technique,
  }
}

fn Manner.after_all(self, events: [Event]) -> Manner {
  claim result == lasting.after_events(self, events)

  var manner = self
  for event in events { manner = manner.after(event.markings) }
  manner
}

// What's in force for one player, after the staves that it has followed.
pub type InForce {
  levels: Map<Size, (Dynamic?, Hairpin?)> = Map(),   // by voice
  techniques: Map<(Size, Size), Technique> = Map(),  // by voice and instrument
}

pub fn InForce.new() -> InForce { InForce {} }

pub fn InForce.manner(self, voice: Size, instrument: Size) -> Manner {
  (dynamic, hairpin) = @levels.get(voice) else (none, none)
  Manner { dynamic, hairpin, technique: @techniques.get((voice, instrument)) else :arco }
}

pub spec fn InForce.is_after(self, bars: [Bar], player: Size) -> Bool {
  every voice: Size, instrument: Size {
    @manner(voice, instrument) == lasting.after_bars(bars, player, voice, instrument)
  }
}

pub spec fn InForce.agrees_with(self, other: InForce) -> Bool {
  every voice: Size, instrument: Size {
    @manner(voice, instrument) == other.manner(voice, instrument)
  }
}

pub fn InForce.follow(edit self, staff: Staff) {
  claim every voice: Size, instrument: Size {
    @manner(voice, instrument)
      == lasting.after_staff((old self).manner(voice, instrument), staff, voice, instrument)
  }

  for voice, events in staff.voices {
    invariant every other: Size, instrument: Size {
      @manner(other, instrument)
        == if other < voice {
          lasting.after_staff((old self).manner(other, instrument), staff, other, instrument)
        } else {
          (old self).manner(other, instrument)
        }
    }

    before = @manner(voice, staff.instrument)
    after = before.after_all(events)
    prove every instrument: Size {
      lasting.after_events(@manner(voice, instrument), events).dynamic == after.dynamic
        and lasting.after_events(@manner(voice, instrument), events).hairpin == after.hairpin
    } by {
      lasting.levels_ignore_technique(@manner(voice, instrument), before, events)
    }

    if after == before { continue }
    @levels[voice] = (after.dynamic, after.hairpin)
    @techniques[(voice, staff.instrument)] = after.technique
  }
}

pub spec fn are_after(players: [InForce], bars: [Bar]) -> Bool {
  every player, each in players { each.is_after(bars, player) }
}

// `players` has one for each of the score's, and has followed the bars in `earlier`.
pub fn follow_all(edit players: List<InForce>, bar: Bar, earlier: ProofOnly<List<Bar>>) {
  require players.size == bar.staves.size
  proved require are_after(players, earlier)
  claim players.size == bar.staves.size and are_after(players, earlier + [bar])

  for player, staff in bar.staves { players[player].follow(staff) }
}

// This searches back to the last pizz or arco, so asking it of every note would be slow.
pub fn technique_at(bars: [Bar], spot: Spot) -> Technique {
  require links.event_at(bars, spot) is not none
  claim result == lasting.manner_at(bars, spot).technique

  here = bars[spot.bar].staves[spot.player]
  if last_technique(here.voices[spot.voice][..spot.event + 1]) is some(found) { return found }
  for at in reverse 0..spot.bar {
    invariant lasting.manner_at(bars, spot).technique
      == lasting.after_bars(bars[..at], spot.player, spot.voice, here.instrument).technique

    staff = bars[at].staves.get(spot.player) else continue
    if staff.instrument != here.instrument { continue }
    events = staff.voices.get(spot.voice) else continue
    if last_technique(events) is some(found) { return found }
  }

  :arco
}

fn last_technique(events: [Event]) -> Technique? {
  claim every before: Manner {
    lasting.after_events(before, events).technique == (result else before.technique)
  }

  events.last_where(event => event.markings.technique is not none)?.markings.technique
}
