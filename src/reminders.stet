// Shows a player what's in force when they come back in.
import ./bar { Setup, Voice }
import ./in_force { InForce, Manner }
import ./layout
import ./rows { has_no_notes }
import ./score { Score }

const long_rest_bars = 8

// The voices that a part prints with a reminder, by their bar's position and their own.
pub type Reminded = Map<(Size, Size), Voice>

pub spec fn is_for(reminded: Reminded, score: Score, player: Size, bar_count: Int) -> Bool {
  player < score.header.players.size and bar_count <= score.bars.size and every at in 0..bar_count {
    every voice, events in score.bars[at].staves[player].voices {
      (reminded.get((at, voice)) else events) == layout.printed_voice(score, player, at, voice)
    }
  }
}

// `setups` has what the part tells the player to hold in each bar.
pub fn reminded_voices(score: Score, player: Size, setups: [Setup]) -> Reminded {
  proved require player < score.header.players.size
    and setups.size == score.bars.size
    and every at, setup in setups { setup == layout.in_hand(score, player, at) }
  claim is_for(result, score, player, score.bars.size)

  var found = Reminded(), in_force = InForce(), has_come_in = Set<Size>(), silent_bars = 0
  for at, bar in score.bars {
    invariant is_for(found, score, player, at)
    invariant every later: Size, voice: Size {
      if later >= at { not found.has((later, voice)) }
    }

    invariant in_force.is_after(score.bars[..at], player)
    invariant 0 <= silent_bars <= at
      and every rest in at - silent_bars..at { has_no_notes(score.bars[rest], player) }
    invariant if silent_bars < at { not has_no_notes(score.bars[at - silent_bars - 1], player) }
    invariant every voice: Size {
      has_come_in.has(voice)
        == (at > 0
          and (layout.plays_voice(score.bars[at - 1].staves[player], voice)
            or not layout.is_reminder_due(score, player, at - 1, voice)))
    }

    is_switch = at > 0 and setups[at].instrument != setups[at - 1].instrument
    if is_switch or silent_bars >= long_rest_bars { has_come_in.clear() }

    prove (silent_bars >= 8)
      == (at >= 8 and every rest in at - 8..at { has_no_notes(score.bars[rest], player) })
    prove every voice: Size {
      has_come_in.has(voice) != layout.is_reminder_due(score, player, at, voice)
    }

    staff = bar.staves[player]
    spec earlier = found
    for voice, events in staff.voices {
      invariant every other: Size {
        has_come_in.has(other)
          == ((other < voice and layout.plays_voice(staff, other))
            or not layout.is_reminder_due(score, player, at, other))
      }

      invariant every position: Size, other: Size {
        if position != at or other >= voice {
          found.get((position, other)) == earlier.get((position, other))
        }
      }

      invariant every other in 0..voice {
        (found.get((at, other)) else staff.voices[other])
          == layout.printed_voice(score, player, at, other)
      }

      if has_come_in.has(voice) or events.all(event => event.is_rest()) { continue }
      found[(at, voice)] = with_reminder(events, in_force.manner(voice, staff.instrument))
      has_come_in.add(voice)
    }

    in_force.follow(staff)
    silent_bars = if staff.is_silent() { silent_bars + 1 } else { 0 }
  }

  found
}

fn with_reminder(take voice: Voice, before: Manner) -> Voice {
  claim result == layout.with_reminder(old voice, before)

  first = voice.find_where(event => not event.is_rest()) else return voice
  var written = voice[first].markings
  manner = before.after(written)
  written.dynamic = manner.dynamic
  written.hairpin = manner.hairpin
  if manner.technique == :pizz { written.technique = :pizz }
  voice[first].markings = written
  voice
}
