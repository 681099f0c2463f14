// What it means to have too little time for a switch or a change of mute. quick_changes.stet is
// proved against these definitions, and none of them is built into the program. Times are in
// microseconds.
import ./bar { Bar, Event, Staff }
import ./rhythm { Tempo }
import ./rows { has_no_notes }
import ./score { Score }

pub spec fn ticks_before_notes(voice: [Event]) -> Int {
  claim result >= 0

  if voice.size == 0 or voice[0].pitches.size > 0 { return 0 }
  voice[0].length.ticks() + ticks_before_notes(voice[1..])
}

pub spec fn ticks_after_notes(voice: [Event]) -> Int {
  claim result >= 0

  last = voice.last() else return 0
  if last.pitches.size > 0 { return 0 }
  ticks_after_notes(voice[..voice.size - 1]) + last.length.ticks()
}

pub spec fn micros(tempo: Tempo, ticks: Int) -> Int {
  claim if ticks >= 0 { result >= 0 }

  (ticks * 60_000_000).ceil_div(tempo.beat.ticks() * tempo.per_minute)
}

spec fn least(numbers: [Int]) -> Int {
  claim every number in numbers { result <= number }
  claim if numbers.size == 0 {
    result == 0
  } else {
    any number in numbers { number == result }
  }

  last = numbers.last() else return 0
  if numbers.size == 1 { last } else { min(least(numbers[..numbers.size - 1]), last) }
}

// A player's hands are only free while all of their voices rest.
pub spec fn before_notes(tempo: Tempo, staff: Staff) -> Int {
  claim result >= 0

  micros(tempo, least(staff.voices.map(voice => ticks_before_notes(voice))))
}

pub spec fn after_notes(tempo: Tempo, staff: Staff) -> Int {
  claim result >= 0

  micros(tempo, least(staff.voices.map(voice => ticks_after_notes(voice))))
}

pub spec fn whole_bar(bar: Bar) -> Int {
  claim result >= 0

  micros(bar.signature.tempo, bar.signature.meter.ticks())
}

// From the player's last note in the bar at position `last` to the start of the one at `next`.
pub spec fn until_bar(score: Score, player: Size, last: Int, next: Int) -> Int {
  require 0 <= last < next <= score.bars.size and player < score.header.players.size
  claim result >= 0

  after_notes(score.bars[last].signature.tempo, score.bars[last].staves[player])
    + score.bars[last + 1..next].sum(bar => whole_bar(bar))
}

pub spec fn between_notes(score: Score, player: Size, last: Int, next: Int) -> Int {
  require 0 <= last < next < score.bars.size and player < score.header.players.size

  until_bar(score, player, last, next)
    + before_notes(score.bars[next].signature.tempo, score.bars[next].staves[player])
}

// A switch that comes with a mute needs the longer of the new instrument's two times, and any other
// needs only its own. Only an instrument that takes mutes can have one.
pub spec fn seconds_needed(score: Score, from: Staff, to: Staff) -> Int {
  require to.instrument < score.header.instruments.size

  instrument = score.header.instruments[to.instrument]
  if from.instrument != to.instrument {
    if to.mute is not none and instrument.seconds_to_mute is some(seconds) {
      return max(instrument.seconds_to_switch, seconds)
    }

    return instrument.seconds_to_switch
  }

  if from.mute != to.mute and instrument.seconds_to_mute is some(seconds) { seconds } else { 0 }
}

// The player plays at `last`, and not again until `next`, on an instrument or with a mute that they
// can't change to in time.
pub spec fn is_rushed(score: Score, player: Size, last: Int, next: Int) -> Bool {
  if not (0 <= last < next < score.bars.size and player < score.header.players.size) {
    return false
  }

  seconds = seconds_needed(score, score.bars[last].staves[player], score.bars[next].staves[player])
  not has_no_notes(score.bars[last], player)
    and not has_no_notes(score.bars[next], player)
    and (every at in last + 1..next { has_no_notes(score.bars[at], player) })
    and between_notes(score, player, last, next) < 1_000_000 * seconds
}
