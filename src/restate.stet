// Adds the markings that a bar needs, now that some of those before it have been cut.
import ./bar { Bar, Staff, Voice }
import ./in_force { InForce, Manner }
import ./markings { Markings }

// `was` has what each player had in force before this bar, and `now` what they have after the cut.
pub fn restated_bar(bar: Bar, was: [InForce], now: [InForce]) -> Bar {
  bar.remarked(List.filled_by(bar.staves.size, player => {
    restated_staff(bar.staves[player], was[player], now[player])
  }))
}

fn restated_staff(staff: Staff, was: InForce, now: InForce) -> Staff {
  voices = List.filled_by(staff.voices.size, voice => {
    restated_voice(
      staff.voices[voice],
      was.manner(voice, staff.instrument),
      now.manner(voice, staff.instrument),
    )
  })

  // `..staff` would copy the old voices too.
  Staff { instrument: staff.instrument, mute: staff.mute, voices }
}

// Once the first note is played as it was, the rest of the voice is too.
fn restated_voice(take voice: Voice, was: Manner, now: Manner) -> Voice {
  first = voice.find_where(event => not event.is_rest()) else return voice
  voice[first].markings = restated(voice[first].markings, was, now)
  voice
}

fn restated(take written: Markings, was: Manner, now: Manner) -> Markings {
  wanted = was.after(written)
  heard = now.after(written)

  // Only a dynamic can end a hairpin without starting another.
  if heard.dynamic != wanted.dynamic or (heard.hairpin is not none and wanted.hairpin is none) {
    written.dynamic = wanted.dynamic
  }

  if now.after(written).hairpin != wanted.hairpin { written.hairpin = wanted.hairpin }
  if heard.technique != wanted.technique { written.technique = wanted.technique }
  written
}
