// Adds the markings that a bar needs, now that some of those before it have been cut.
import ./bar { Bar, Event, Staff, Voice, voice_only_adds_to }
import ./in_force { InForce, Manner, are_after }
import ./lasting { after_bars, after_events, after_markings }
import ./links { Spot }
import ./markings { Markings }

// No marking leads back to having no dynamic, and only a dynamic ends a hairpin.
pub spec fn can_become(now: Manner, wanted: Manner) -> Bool {
  if wanted.dynamic is none {
    now.dynamic is none and if wanted.hairpin is none { now.hairpin is none }
  }
}

pub proof fn markings_only_lead_on(before: Manner, events: [Event]) {
  claim can_become(before, after_events(before, events))
}

// Each note of `new_events` is played after `now` as its match in `old_events` was after `was`, and
// what follows can be too.
spec fn is_voice_alike(now: Manner, new_events: [Event], was: Manner, old_events: [Event]) -> Bool {
  new_events.size == old_events.size
    and can_become(after_events(now, new_events), after_events(was, old_events))
    and every at, event in old_events {
      if event.pitches.size > 0 {
        after_events(now, new_events[..at + 1]) == after_events(was, old_events[..at + 1])
      }
    }
}

spec fn is_staff_alike(now: InForce, new_staff: Staff, was: InForce, old_staff: Staff) -> Bool {
  new_staff.voices.size == old_staff.voices.size and every voice, events in old_staff.voices {
    if can_become(
      now.manner(voice, old_staff.instrument),
      was.manner(voice, old_staff.instrument),
    ) {
      is_voice_alike(
        now.manner(voice, old_staff.instrument),
        new_staff.voices[voice],
        was.manner(voice, old_staff.instrument),
        events,
      )
    }
  }
}

// Whatever came after `old_bars` can be played the same way after `new_bars`.
pub spec fn can_go_on(new_bars: [Bar], old_bars: [Bar]) -> Bool {
  every player: Size, voice: Size, instrument: Size {
    can_become(
      after_bars(new_bars, player, voice, instrument),
      after_bars(old_bars, player, voice, instrument),
    )
  }
}

// Each note of the last old bar is played the same way in the last new one, unless its player has
// been silenced there.
pub spec fn end_alike(new_bars: [Bar], old_bars: [Bar], silenced: Size?) -> Bool {
  opaque
  new_bars.size > 0 and every spot: Spot {
    if spot.bar + 1 == old_bars.size
        and links.is_note_at(old_bars, spot)
        and silenced != spot.player {
      links.is_note_at(new_bars, Spot { ..spot, bar: new_bars.size - 1 })
        and lasting.manner_at(new_bars, Spot { ..spot, bar: new_bars.size - 1 })
          == lasting.manner_at(old_bars, spot)
    }
  }
}

// Returns the bar without the voices of any `silenced` player, and with the markings that the
// others need. `was` has what each player had in force before it, and `now` what they have after
// the cut.
pub fn restated_bar(bar: Bar, silenced: Size?, was: [InForce], now: [InForce]) -> Bar {
  require was.size == bar.staves.size and now.size == bar.staves.size
  claim result.is_left_of(bar, silenced)
  claim every player, staff in bar.staves {
    if silenced != player {
      is_staff_alike(now[player], result.staves[player], was[player], staff)
    }
  }

  // A player who has lost nothing gains nothing.
  claim every player, staff in bar.staves {
    if silenced != player and now[player].agrees_with(was[player]) {
      result.staves[player] == staff
    }
  }

  staves = List.filled_by(bar.staves.size, player => {
    staff = bar.staves[player]
    if silenced == player {
      Staff { instrument: staff.instrument, mute: staff.mute, voices: [] }
    } else {
      restated_staff(staff, was[player], now[player])
    }
  })

  bar.with_staves(staves, proof_only(silenced))
}

fn restated_staff(staff: Staff, was: InForce, now: InForce) -> Staff {
  claim result.only_adds_to(staff)
  claim is_staff_alike(now, result, was, staff)
  claim if now.agrees_with(was) { result == staff }

  voices = List.filled_by(staff.voices.size, voice => {
    restated_voice(
      staff.voices[voice],
      was.manner(voice, staff.instrument),
      now.manner(voice, staff.instrument),
    )
  })

  // `..staff` would copy the old voices too.
  Staff { instrument: staff.instrument, mute: staff.mute, voices }
}

// Once the first note is played as it was, the rest of the voice is too.
fn restated_voice(take voice: Voice, was: Manner, now: Manner) -> Voice {
  claim voice_only_adds_to(result, old voice)
  claim if can_become(now, was) { is_voice_alike(now, result, was, old voice) }
  claim if now == was { result == old voice }

  first = voice.find_where(event => not event.is_rest()) else {
    // Rests change nothing, in either score.
    proof lasting.rests_change_nothing(now, voice)
    proof lasting.rests_change_nothing(was, voice)
    return voice
  }

  voice[first].markings = restated(voice[first].markings, was, now)

  // Only rests come before that note, and what comes after it is the same in both scores.
  prove every at in first..voice.size {
    if can_become(now, was) {
      after_events(now, voice[..at + 1]) == after_events(was, (old voice)[..at + 1])
    }
  }

  voice
}

fn restated(take written: Markings, was: Manner, now: Manner) -> Markings {
  claim result.only_adds_to(old written)
  claim if can_become(now, was) {
    after_markings(now, result) == after_markings(was, old written)
  }

  // Any other way to get that sound has all of these markings, so they're the fewest.
  claim every other: Markings {
    if other.only_adds_to(old written)
        and after_markings(now, other) == after_markings(was, old written) {
      other.only_adds_to(result)
    }
  }

  wanted = was.after(written)
  heard = now.after(written)

  // Only a dynamic can end a hairpin without starting another.
  if heard.dynamic != wanted.dynamic or (heard.hairpin is not none and wanted.hairpin is none) {
    written.dynamic = wanted.dynamic
  }

  if now.after(written).hairpin != wanted.hairpin { written.hairpin = wanted.hairpin }
  if heard.technique != wanted.technique { written.technique = wanted.technique }
  written
}

pub proof fn a_cut_bar_can_be_made_up_for(new_bars: [Bar], old_bars: [Bar], bar: Bar) {
  require can_go_on(new_bars, old_bars)
  claim can_go_on(new_bars, old_bars + [bar])

  prove every player: Size, voice: Size, instrument: Size {
    can_become(
      after_bars(old_bars, player, voice, instrument),
      after_bars(old_bars + [bar], player, voice, instrument),
    )
  } by {
    if bar.staves.get(player) is some(staff) and staff.voices.get(voice) is some(events) {
      markings_only_lead_on(after_bars(old_bars, player, voice, instrument), events)
    }
  }
}

pub proof fn a_restated_bar_is_alike(
  new_bars: [Bar],
  kept: Bar,
  now: [InForce],
  old_bars: [Bar],
  bar: Bar,
  was: [InForce],
  silenced: Size?,
) {
  require was.size == bar.staves.size and now.size == bar.staves.size
  require kept.is_left_of(bar, silenced)
  require new_bars.size <= old_bars.size < Size.max_items()
  require are_after(now, new_bars) and are_after(was, old_bars) and can_go_on(new_bars, old_bars)
  require every player, staff in bar.staves {
    if silenced != player {
      is_staff_alike(now[player], kept.staves[player], was[player], staff)
    }
  }

  claim can_go_on(new_bars + [kept], old_bars + [bar])
  claim end_alike(new_bars + [kept], old_bars + [bar], silenced)

  // For a silenced player, it's as if the whole bar were cut.
  a_cut_bar_can_be_made_up_for(new_bars, old_bars, bar)

  // In the new score, the last bar starts from what the bars before it leave in force.
  prove (new_bars + [kept])[..new_bars.size] == new_bars
  prove (old_bars + [bar])[..old_bars.size] == old_bars  // And in the old score.
  prove every player, staff in bar.staves {
    every voice, events in staff.voices {
      silenced == player
        or is_voice_alike(
          after_bars(new_bars, player, voice, staff.instrument),
          kept.staves[player].voices[voice],
          after_bars(old_bars, player, voice, staff.instrument),
          events,
        )
    }
  }

  // `can_become` only looks at dynamics and hairpins, which are the same on every instrument.
  prove every player: Size, voice: Size, instrument: Size {
    can_become(
      after_bars(new_bars + [kept], player, voice, instrument),
      after_bars(old_bars + [bar], player, voice, instrument),
    )
  } by {
    if silenced != player
        and bar.staves.get(player) is some(staff)
        and staff.voices.get(voice) is some(events) {
      lasting.levels_ignore_technique(
        after_bars(old_bars, player, voice, instrument),
        after_bars(old_bars, player, voice, staff.instrument),
        events,
      )
      lasting.levels_ignore_technique(
        after_bars(new_bars, player, voice, instrument),
        after_bars(new_bars, player, voice, staff.instrument),
        kept.staves[player].voices[voice],
      )
    }
  }
}
