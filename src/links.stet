// Ties and slurs, which are stored apart from the bars and point at their notes.
import ./bar { Bar, Event, Mute }
import ./in_force { technique_at }
import ./lasting
import ./pitch { ConcertPitch }

// Where an event is. Each field is an index, so `bar` is a bar's position and not its number.
pub data Spot { bar: Size, player: Size, voice: Size, event: Size }

// One pitch of the note or chord at a spot.
pub data Head { spot: Spot, pitch: Size }

pub data Tie { start: Head, end: Head }
pub data Slur { start: Spot, end: Spot }

pub fn event_at(bars: [Bar], spot: Spot) -> read Event? {
  staff = try (try bars.get(spot.bar)).staves.get(spot.player)
  (try staff.voices.get(spot.voice)).get(spot.event)
}

pub fn pitch_at(bars: [Bar], head: Head) -> ConcertPitch? {
  (try event_at(bars, head.spot)).pitches.get(head.pitch)
}

pub fn is_note_at(bars: [Bar], spot: Spot) -> Bool {
  event_at(bars, spot) is some(event) and not event.is_rest()
}

// Returns where the same voice goes on after `spot`, whether or not anything is there.
pub fn Spot.next(self, bars: [Bar]) -> Spot {
  require event_at(bars, self) is not none

  if @event + 1 < bars[@bar].staves[@player].voices[@voice].size {
    Spot { ..self, event: @event + 1 }
  } else {
    Spot { ..self, bar: @bar + 1, event: 0 }
  }
}

// A tie holds one sound into the very next event of its voice, with the same instrument, mute, and
// pizz or arco. The two ends may be spelled differently, as across a change of key.
pub fn Tie.fits(self, bars: [Bar]) -> Bool {
  first = pitch_at(bars, @start) else return false
  second = pitch_at(bars, @end) else return false
  first.semitones() == second.semitones()
    and @end.spot == @start.spot.next(bars)
    and instrument_at(bars, @start.spot) == instrument_at(bars, @end.spot)
    and not changes_mute_or_technique(bars, @start.spot)
}

// Whether the note after `spot` in its voice has another mute, or changes between pizz and arco.
pub fn changes_mute_or_technique(bars: [Bar], spot: Spot) -> Bool {
  require event_at(bars, spot) is not none
  claim if is_note_at(bars, spot.next(bars))
      and instrument_at(bars, spot) == instrument_at(bars, spot.next(bars)) {
    result
      == (mute_at(bars, spot) != mute_at(bars, spot.next(bars))
        or lasting.manner_at(bars, spot).technique
          != lasting.manner_at(bars, spot.next(bars)).technique)
  }

  next = spot.next(bars)
  event = event_at(bars, next) else return false
  if event.is_rest() { return false }
  mute_at(bars, spot) != mute_at(bars, next)
    or (event.markings.technique is some(technique) and technique != technique_at(bars, spot))
}

// Returns a tie from `start` to the next event of its voice, if they can be tied. A unison has more
// than one head that it could end on, so it takes the first that `may_end_on` allows.
pub fn tie_from(bars: [Bar], start: Head, may_end_on: fn(Head) -> Bool) -> Tie? {
  require pitch_at(bars, start) is not none
  claim if result is some(tie) {
    tie.start == start and tie.fits(bars) and may_end_on(tie.end)
  }

  spot = start.spot.next(bars)
  for pitch in 0..(try event_at(bars, spot)).pitches.size {
    tie = Tie { start, end: Head { spot, pitch } }
    if tie.fits(bars) and may_end_on(tie.end) { return tie }
  }

  none
}

fn instrument_at(bars: [Bar], spot: Spot) -> Size { bars[spot.bar].staves[spot.player].instrument }

fn mute_at(bars: [Bar], spot: Spot) -> read Mute? { bars[spot.bar].staves[spot.player].mute }

// A slur runs from a note to a later note of the same voice.
pub fn Slur.fits(self, bars: [Bar]) -> Bool {
  is_note_at(bars, @start)
    and is_note_at(bars, @end)
    and @start.player == @end.player
    and @start.voice == @end.voice
    and @start.is_before(@end)
}

pub fn Spot.is_before(self, other: Spot) -> Bool {
  @bar < other.bar or (@bar == other.bar and @event < other.event)
}

// A cut changes a bar's position, so this goes by its number.
pub spec fn is_same_spot(old_bars: [Bar], was: Spot, new_bars: [Bar], now: Spot) -> Bool {
  was.bar < old_bars.size
    and now.bar < new_bars.size
    and old_bars[was.bar].number == new_bars[now.bar].number
    and now == Spot { ..was, bar: now.bar }
}

pub spec fn is_same_head(old_bars: [Bar], was: Head, new_bars: [Bar], now: Head) -> Bool {
  is_same_spot(old_bars, was.spot, new_bars, now.spot) and was.pitch == now.pitch
}

// Counts those of the old score's `ties` that end on a head of the new one.
pub spec fn ties_into(old_bars: [Bar], ties: [Tie], new_bars: [Bar], now: Head) -> Int {
  ties.count(tie => is_same_head(old_bars, tie.end, new_bars, now))
}
