// Finds the places where a player has too little time to switch instruments.
import ./bar { Staff, Voice }
import ./score { Score }

pub data QuickSwitch {
  player: Size,
  last_bar: Size,  // the position of the bar with the last note on the old instrument
  next_bar: Size,  // and of the one with the first note on the new
  time: Duration,  // from the end of that last note to the start of the first
}

// This goes by the notes, since those decide when a player's hands are free, wherever the score
// marks the switch.
pub fn quick_switches(score: Score, player: Size) -> List<QuickSwitch> {
  var found = List<QuickSwitch>(), last_played: Size? = none, silence = 0s
  for at, bar in score.bars {
    staff = bar.staves[player]
    tempo = bar.signature.tempo
    if staff.is_silent() {
      silence += tempo.time_for(bar.signature.meter.ticks())
      continue
    }

    if last_played is some(last)
        and score.bars[last].staves[player].instrument != staff.instrument {
      time = silence + tempo.time_for(shortest(staff, opening_rest))
      if time < Duration.from_seconds(score.instrument(at, player).seconds_to_switch) {
        found.push(QuickSwitch { player, last_bar: last, next_bar: at, time })
      }
    }

    last_played = at
    silence = tempo.time_for(shortest(staff, closing_rest))
  }

  found
}

fn shortest(staff: Staff, rest: fn(Voice) -> Int) -> Int {
  staff.voices.map(rest).min() else panic("a staff with notes has a voice")
}

fn opening_rest(voice: Voice) -> Int {
  end = voice.find_where(event => not event.is_rest()) else voice.size
  voice[..end].sum(event => event.length.ticks())
}

fn closing_rest(voice: Voice) -> Int {
  start = (voice.find_last_where(event => not event.is_rest()) else -1) + 1
  voice[start..].sum(event => event.length.ticks())
}

// The time is rounded down, so that it never reads as if it were enough.
pub fn QuickSwitch.text(self, score: Score) -> Text {
  from = score.instrument(@last_bar, @player)
  to = score.instrument(@next_bar, @player)
  tenths = @time.ms() / 100
  "only {tenths / 10}.{tenths % 10}s between {from.name} in bar {score.bars[@last_bar].number}"
    + " and {to.name} in bar {score.bars[@next_bar].number}, which needs {to.seconds_to_switch}s"
}
