const waltz = Signature {
  meter: Meter { beats: 3, unit: 4 },
  key: 0,
  tempo: Tempo { beat: Length { division: 4 }, per_minute: 120 },
}

fn rests(lengths: Str) -> Voice {
  lengths.words()
    .map(word => Event { length: rhythm.parse_length(word) else panic("{word}"), pitches: [] })
}

fn bar_with_second_voice(lengths: Str) -> Bar {
  Bar.new(1, none, waltz, [Staff { instrument: 0, voices: [rests("2."), rests(lengths)] }])
}

test "a voice may fill its bar in any rhythm" {
  bar = bar_with_second_voice(each("2.", "4 4 4", "4. 8 12 12 12", "2 28 28 28 28 28 28 28"))
  expect bar.staves[0].is_silent()
}

test "a voice that's short, long or empty is refused" {
  expect bar_with_second_voice(each("", "2", "2 8...", "2. 128", "2 12 12")) fails Misfit {
    player: 0,
    voice: 1,
    ..,
  }
}
