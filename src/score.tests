import ./bar { Event, Signature, Staff }
import ./links { Head, Spot }
import ./pitch
import ./rhythm { Length, Meter, Tempo }

const half = Length { division: 2 }

const header = Header {
  title: "Test",
  instruments: [
    Instrument { name: "flute", sounds: pitch.middle_c, seconds_to_switch: 3 },
    Instrument { name: "oboe", sounds: pitch.middle_c, seconds_to_switch: 3 },
  ],
  players: ["reed"],
}

// A bar of two half notes. Anything that isn't a pitch is a rest.
fn halves(number: u32, first: Str, second: Str, instrument: Size = 0) -> Bar {
  voice = [first, second].map(name => Event {
    length: half,
    pitches: [name].filter_map(pitch.parse_pitch),
  })

  signature = Signature {
    meter: Meter { beats: 2, unit: 2 },
    key: 0,
    tempo: Tempo { beat: half, per_minute: 60 },
  }

  Bar.new(number, none, signature, [Staff { instrument, voices: [voice] }])
}

// Counts half notes from the start.
fn spot(at: Size) -> Spot { Spot { bar: at / 2, player: 0, voice: 0, event: at % 2 } }

fn sample_bars() -> List<Bar> {
  [halves(1, "C4", "G#4"), halves(2, "Ab4", "Ab4"), halves(7, "Ab4", "r", instrument: 1)]
}

fn may_tie(start: Size, end: Size) -> Bool {
  tie = Tie { start: Head { spot: spot(start), pitch: 0 }, end: Head { spot: spot(end), pitch: 0 } }
  Score.checked(header, sample_bars(), [tie], []) is not none
}

fn may_slur(start: Size, end: Size) -> Bool {
  Score.checked(header, sample_bars(), [], [Slur { start: spot(start), end: spot(end) }])
    is not none
}

test may_tie {
  1, 2 => true  // the same sound, spelled two ways
  2, 3 => true
  0, 1 => false  // different pitches
  1, 3 => false  // not the next note
  3, 2 => false
  3, 4 => false  // another instrument
  4, 5 => false  // a rest
  5, 6 => false  // past the end
}

test may_slur {
  0, 1 => true
  0, 3 => true
  1, 1 => false
  2, 1 => false
  4, 5 => false
  4, 6 => false
}

test "bars have to be in order, and agree with the header" {
  first = halves(1, "C4", "D4")
  expect Score.checked(header, [first], [], []) is not none
  expect Score.checked(header, [], [], []) is none
  expect Score.checked(header, [first, first], [], []) is none
  expect Score.checked(header, [halves(1, "C4", "D4", instrument: 2)], [], []) is none
  expect Score.checked(Header { ..header, players: ["reed", "horn"] }, [first], [], []) is none
  twice = header.instruments + header.instruments
  expect Score.checked(Header { ..header, instruments: twice }, [first], [], []) is none
}
