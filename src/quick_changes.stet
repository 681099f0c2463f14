// Finds the places where a player has too little time to switch instruments or change a mute.
import ./bar { Staff, Voice }
import ./layout
import ./rhythm { Tempo }
import ./rows { has_no_notes }
import ./score { Score }
import ./timing

pub data QuickChange {
  player: Size,
  last_bar: Size,  // the position of the bar with the last note on the old instrument or mute
  next_bar: Size,  // and of the one with the first note on the new
  time: Duration,  // from the end of that last note to the start of the first
}

pub spec fn QuickChange.is_true(self, score: Score, player: Size) -> Bool {
  @player == player
    and timing.is_rushed(score, player, @last_bar, @next_bar)
    and @time.micros() == timing.between_notes(score, player, @last_bar, @next_bar)
}

// This goes by the notes, since those decide when a player's hands are free, wherever the score
// marks the switch.
pub fn quick_changes(score: Score, player: Size) -> List<QuickChange> {
  require player < score.header.players.size

  // Nobody is left to find out in the pit.
  claim every next in 0..score.bars.size {
    every last in 0..next {
      if timing.is_rushed(score, player, last, next) {
        any quick in result { quick.last_bar == last and quick.next_bar == next }
      }
    }
  }

  // Each warning is true, gives the right time, and comes once, in order.
  claim every quick in result { quick.is_true(score, player) }
  claim every late in 0..result.size {
    every early in 0..late { result[early].last_bar < result[late].last_bar }
  }

  var found = List<QuickChange>(), last_played: Size? = none, silence = 0s
  for at, bar in score.bars {
    invariant if last_played is some(last) {
      last < at
        and not has_no_notes(score.bars[last], player)
        and silence.micros() == min(timing.until_bar(score, player, last, at), 1 << 60)
    }

    invariant every rest in 0..at {
      if rest > (last_played else -1) { has_no_notes(score.bars[rest], player) }
    }

    invariant every quick in found { quick.last_bar < (last_played else -1) }
    invariant every next in 0..at {
      every last in 0..next {
        if timing.is_rushed(score, player, last, next) {
          any quick in found { quick.last_bar == last and quick.next_bar == next }
        }
      }
    }

    staff = bar.staves[player]
    tempo = bar.signature.tempo
    if staff.is_silent() {
      prove if last_played is some(last) {
        timing.until_bar(score, player, last, at + 1)
          == timing.until_bar(score, player, last, at) + timing.whole_bar(bar)
      }

      silence += tempo.time_for(bar.signature.meter.ticks())
      continue
    }

    if last_played is some(last) and score.bars[last].staves[player].setup() != staff.setup() {
      time = silence + time_before_notes(tempo, staff)
      if time
          < Duration.from_seconds(seconds_needed(score, score.bars[last].staves[player], staff)) {
        found.push(QuickChange { player, last_bar: last, next_bar: at, time })
      }
    }

    last_played = at
    silence = time_after_notes(tempo, staff)
  }

  found
}

fn seconds_needed(score: Score, from: Staff, to: Staff) -> u16 {
  claim result == timing.seconds_needed(score, from, to)

  instrument = score.header.instruments[to.instrument]
  to_switch = if from.instrument != to.instrument { instrument.seconds_to_switch } else { 0 }
  if not to.setup().states_mute(from.setup()) { return to_switch }
  to_mute = instrument.seconds_to_mute else panic("only an instrument that takes mutes has one")
  max(to_switch, to_mute)
}

fn time_before_notes(tempo: Tempo, staff: Staff) -> Duration {
  claim result.micros() == timing.before_notes(tempo, staff)

  tempo.time_for(shortest(staff, opening_rest))
}

fn time_after_notes(tempo: Tempo, staff: Staff) -> Duration {
  claim result.micros() == timing.after_notes(tempo, staff)

  tempo.time_for(shortest(staff, closing_rest))
}

fn shortest(staff: Staff, rest: fn(Voice) -> Int) -> Int {
  staff.voices.map(rest).min() else panic("a staff with notes has a voice")
}

fn opening_rest(voice: Voice) -> Int {
  claim result == timing.ticks_before_notes(voice)

  end = voice.find_where(event => not event.is_rest()) else voice.size
  voice[..end].sum(event => event.length.ticks())
}

fn closing_rest(voice: Voice) -> Int {
  claim result == timing.ticks_after_notes(voice)

  start = (voice.find_last_where(event => not event.is_rest()) else -1) + 1
  voice[start..].sum(event => event.length.ticks())
}

// The time is rounded down, so that it never reads as if it were enough.
pub fn QuickChange.text(self, score: Score) -> Text {
  claim result == layout.warning(score, self)

  from = score.bars[@last_bar].staves[@player]
  to = score.bars[@next_bar].staves[@player]
  tenths = @time.ms() / 100
  "only {tenths / 10}.{tenths % 10}s between {played_on(score, from)}"
    + " in bar {score.bars[@last_bar].number}"
    + " and {played_on(score, to)} in bar {score.bars[@next_bar].number}"
    + ", which needs {seconds_needed(score, from, to)}s"
}

fn played_on(score: Score, staff: Staff) -> Text {
  name = score.header.instruments[staff.instrument].name
  if staff.mute is some(mute) { "{name} with {mute} mute" } else { name }
}
