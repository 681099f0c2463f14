import ./samples { Sketch, notes_of, score_of, sketched }

// Returns the time for each switch that's too quick. Semicolons separate the lines of `music`.
fn times_in(music: Str) -> List<Duration> {
  text = """
    title T
    instrument flute sounds C4 needs 1s
    instrument oboe sounds C4 needs 4s
    player reed on flute
    bar 1 meter 4/4 key 0 tempo 4=60
    {music.replace("; ", "\n").replace("oboe", "switch reed to oboe")}
    """
  quick_switches(score_of(text), 0).map(quick => quick.time)
}

test times_in {
  "reed: 1:C4; bar 2; oboe; reed: 1:C4"                                     => [0s]
  "reed: 2:C4 2:r; bar 2; oboe; reed: 4:r 2.:C4"                            => [3s]
  "reed: 2:C4 2:r; bar 2; oboe; reed: 2:r 2:C4"                             => []  // exactly enough
  "reed: 2:C4 2:r; reed: 2.:C4 4:r; reed: 1:r; bar 2; oboe; reed: 2:r 2:C4" => [3s]
  "reed: 1:C4; bar 2 tempo 4.=80; bar 3; oboe; reed: 1:C4"                  => [2s]
  "reed: 1:C4; bar 2 meter 4/4 tempo 4=180; bar 3; bar 4; bar 5; oboe; reed: 1:C4" => []  // thirds
  "bar 2 tempo 4=240; oboe; reed: 1:C4"                                     => []  // Nothing was played before.
  "reed: 1:C4; bar 2 tempo 4=999; oboe; bar 3; switch reed to flute; reed: 1:C4" => []
}

test "the longest bar at the slowest tempo can be timed" {
  slow = "reed: 1:C4; bar 2 meter 255/1 tempo 5765760=1; bar 3 meter 4/4; oboe; reed: 1:C4"
  expect times_in(slow).is_empty()
}

test "the warnings match a simple model" (sketch: Sketch) {
  notes = notes_of(sketch)
  half_bars = notes.map(note => {
    bar = sketch[note.bar - 1]
    (if bar.is_waltz { 1500ms } else { 2s }) / (if bar.is_fast { 2 } else { 1 })
  })

  var expected = List<(Int, Int, Duration)>()
  for at, note in notes {
    last = notes[..at].find_last_where(other => not other.heads.is_empty()) else continue
    if note.heads.is_empty() or note.on_clarinet == notes[last].on_clarinet { continue }
    var time = 0s
    for rest in half_bars[last + 1..at] { time += rest }
    if time < (if note.on_clarinet { 5s } else { 3s }) { expected.push((last / 2, at / 2, time)) }
  }

  found = quick_switches(sketched(sketch), 1)
  expect found.map(quick => (Int(quick.last_bar), Int(quick.next_bar), quick.time)) == expected
}
