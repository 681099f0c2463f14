// Follows the markings that last beyond their note.
import ./bar { Staff }
import ./markings { Dynamic, Hairpin, Markings, Technique }

// How a note is played, whether that's written on it or was written earlier.
pub data Manner { dynamic: Dynamic? = none, hairpin: Hairpin? = none, technique: Technique = :arco }

pub fn Manner.after(self, written: Markings) -> Manner {
  Manner {
    dynamic: written.dynamic else @dynamic,
    hairpin: if written.dynamic is none { written.hairpin else @hairpin } else { written.hairpin },
    technique: written.technique else @technique,
  }
}

// What's in force for one player, after the staves that it has followed.
pub type InForce {
  levels: Map<Size, (Dynamic?, Hairpin?)> = Map(),   // by voice
  techniques: Map<(Size, Size), Technique> = Map(),  // by voice and instrument
}

pub fn InForce.new() -> InForce { InForce {} }

pub fn InForce.manner(self, voice: Size, instrument: Size) -> Manner {
  (dynamic, hairpin) = @levels.get(voice) else (none, none)
  Manner { dynamic, hairpin, technique: @techniques.get((voice, instrument)) else :arco }
}

pub fn InForce.follow(edit self, staff: Staff) {
  for voice, events in staff.voices {
    before = @manner(voice, staff.instrument)
    var after = before
    for event in events { after = after.after(event.markings) }
    if after == before { continue }
    @levels[voice] = (after.dynamic, after.hairpin)
    @techniques[(voice, staff.instrument)] = after.technique
  }
}
