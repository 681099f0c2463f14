// Shows a player what's in force when they come back in.
import ./bar { Setup, Voice }
import ./in_force { InForce, Manner }
import ./layout
import ./score { Score }

const long_rest_bars = 8

// The voices that a part prints with a reminder, by their bar's position and their own.
pub type Reminded = Map<(Size, Size), Voice>

// `setups` has what the part tells the player to hold in each bar.
pub fn reminded_voices(score: Score, player: Size, setups: [Setup]) -> Reminded {
  var found = Reminded(), in_force = InForce(), has_come_in = Set<Size>(), silent_bars = 0
  for at, bar in score.bars {
    is_switch = at > 0 and setups[at].instrument != setups[at - 1].instrument
    if is_switch or silent_bars >= long_rest_bars { has_come_in.clear() }

    staff = bar.staves[player]
    for voice, events in staff.voices {
      if has_come_in.has(voice) or events.all(event => event.is_rest()) { continue }
      found[(at, voice)] = with_reminder(events, in_force.manner(voice, staff.instrument))
      has_come_in.add(voice)
    }

    in_force.follow(staff)
    silent_bars = if staff.is_silent() { silent_bars + 1 } else { 0 }
  }

  found
}

fn with_reminder(take voice: Voice, before: Manner) -> Voice {
  claim result == layout.with_reminder(old voice, before)

  first = voice.find_where(event => not event.is_rest()) else return voice
  var written = voice[first].markings
  manner = before.after(written)
  written.dynamic = manner.dynamic
  written.hairpin = manner.hairpin
  if manner.technique == :pizz { written.technique = :pizz }
  voice[first].markings = written
  voice
}
