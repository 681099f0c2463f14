// One bar of the whole orchestra's music.
import bytes { Bytes }
import ./markings { Markings }
import ./pitch { ConcertPitch, Key }
import ./rhythm { Length, Meter, Tempo }
import ./score { Name }

pub type BarNumber = u32
pub type Mark = Text where not it.is_empty() and is_printable(it) and not it.has(' ')
pub type Words = Text where not it.is_empty() and is_printable(it) and not it.has('"')
pub type Mute = Name where it != "off"

// A note, a chord, or a rest if there are no pitches.
pub data Event { length: Length, pitches: List<ConcertPitch>, markings: Markings = Markings {} }
  where not pitches.is_empty() or markings.is_empty()

pub type Voice = List<Event>

// What one player has in one bar. `instrument` is an index into the score's instruments.
pub data Staff { instrument: Size, mute: Mute? = none, voices: List<Voice> }

// What a player has in their hands.
pub data Setup { instrument: Size, mute: Mute? = none }

pub data Signature { meter: Meter, key: Key, tempo: Tempo }

// A bar holds everything that's in force during it, and not just what changes there. So it means
// the same whichever bar comes before it, and a cut can't lose a change. A change is written out
// wherever a bar differs from the one before.
pub type Bar {
  pub readonly number: BarNumber,
  pub readonly mark: Mark?,
  pub readonly cue: Words? = none,
  pub readonly signature: Signature,
  pub readonly staves: List<Staff>,  // one for each of the score's players
}
  // Every voice fills its bar exactly.
  claim every staff in @staves {
    every voice in staff.voices {
      voice.sum(event => event.length.ticks()) == @signature.meter.ticks()
    }
  }

pub Bar is Bytes

// A voice that's too long or too short. `ticks` is its length.
pub data Misfit { player: Size, voice: Size, ticks: Int }

pub fn Bar.new(
  number: BarNumber,
  take mark: Mark?,
  signature: Signature,
  take staves: List<Staff>,
  take cue: Words? = none,
) -> Bar {
  for player, staff in staves {
    for voice, events in staff.voices {
      ticks = events.sum(event => event.length.ticks())
      if ticks != signature.meter.ticks() { fail Misfit { player, voice, ticks } }
    }
  }

  Bar { number, mark, cue, signature, staves }
}

// Returns this bar with other staves. They may only add markings to its own, except that a
// `silenced` player has no voices.
pub fn Bar.with_staves(self, take staves: List<Staff>, silenced: ProofOnly<Size?>) -> Bar {
  proved require staves.size == @staves.size
    and every player, staff in staves { staff.is_left_of(@staves[player], silenced == player) }

  // `..self` would copy the old staves too.
  Bar { number: @number, mark: @mark, cue: @cue, signature: @signature, staves }
}

// The two are the same, except that this one's notes may have gained markings.
pub spec fn Bar.only_adds_to(self, was: Bar) -> Bool { @is_left_of(was, none) }

// The same goes here, but if there's a `silenced` player, they have no voices in this one.
pub spec fn Bar.is_left_of(self, was: Bar, silenced: Size?) -> Bool {
  @number == was.number
    and @mark == was.mark
    and @cue == was.cue
    and @signature == was.signature
    and @staves.size == was.staves.size
    and every player, staff in @staves { staff.is_left_of(was.staves[player], silenced == player) }
}

pub spec fn only_add_to(now: [Bar], was: [Bar]) -> Bool {
  now.size == was.size and every at, bar in now { bar.only_adds_to(was[at]) }
}

// A player who's silenced keeps their instrument and their mute.
pub spec fn Staff.is_left_of(self, was: Staff, is_silenced: Bool) -> Bool {
  if is_silenced { @setup() == was.setup() and @voices.size == 0 } else { @only_adds_to(was) }
}

pub spec fn Staff.only_adds_to(self, was: Staff) -> Bool {
  @instrument == was.instrument
    and @mute == was.mute
    and @voices.size == was.voices.size
    and every voice, events in @voices { voice_only_adds_to(events, was.voices[voice]) }
}

pub spec fn voice_only_adds_to(now: [Event], was: [Event]) -> Bool {
  now.size == was.size and every at, event in now {
    event.length == was[at].length
      and event.pitches == was[at].pitches
      and event.markings.only_adds_to(was[at].markings)
  }
}

// This is false if bars have been cut between the two.
pub fn Bar.directly_follows(self, before: Bar) -> Bool { Int(before.number) + 1 == @number }

pub fn Event.is_rest(self) -> Bool { @pitches.is_empty() }

pub fn Staff.is_silent(self) -> Bool {
  claim result == every voice in @voices {
    every event in voice { event.pitches.size == 0 }
  }

  @voices.all(voice => voice.all(event => event.is_rest()))
}

pub fn Staff.setup(self) -> Setup { Setup { instrument: @instrument, mute: @mute } }

// Whether the mute has to be stated. Players begin with none, and a switch takes it off.
pub fn Setup.states_mute(self, before: Setup?) -> Bool {
  if before is some(held) and held.instrument == @instrument {
    @mute != held.mute
  } else {
    @mute is not none
  }
}

pub fn Setup.mute_text(self) -> Text {
  if @mute is some(mute) { "{mute} mute" } else { "mute off" }
}

pub fn parse_bar_number(text: Str) -> BarNumber? { BarNumber.of(try text.parse_digits(10)) }

pub fn cue_text(cue: Words) -> Text { "cue \"{cue}\"" }

pub fn is_printable(text: Str) -> Bool {
  for char in text.chars {
    if char.is_unsafe_to_print() { return false }
  }

  true
}
