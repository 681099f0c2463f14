fn pitch(text: Str) -> ConcertPitch { parse_pitch(text) else panic("{text} isn't a pitch") }

fn written(concert: Str, key: Key, sounds: Str) -> Text {
  written_pitch(pitch(concert), key, pitch(sounds)).text()
}

test written {
  "Bb3", -2, "Bb3" => "C4"  // clarinet
  "E4", 0, "Bb3"   => "F#4"
  "C4", 0, "A3"    => "Eb4"  // clarinet in A
  "C4", 0, "Eb3"   => "A4"   // alto saxophone
  "C3", 0, "Bb2"   => "D4"   // tenor saxophone
  "B3", 0, "F3"    => "F#4"  // horn
  "D6", 2, "C5"    => "D5"   // piccolo
  "E1", 0, "C3"    => "E2"   // double bass
  "B3", 5, "Bb3"   => "Db4"  // The notes follow a key that's respelled.
  "A#3", 5, "Bb3"  => "C4"
  "B##3", 0, "Bb3" => "D#4"  // This would be C triple sharp.
  "Cb4", -7, "C4"  => "Cb4"
  "C0", 0, "C6"    => "C-2"
}

test "keys that players know" {
  expect written_key(-2, pitch("Bb3")) == 0
  expect written_key(0, pitch("Eb3")) == 3
  expect written_key(4, pitch("Bb3")) == 6
  expect written_key(5, pitch("Bb3")) == -5
  expect written_key(-4, pitch("A3")) == 5
  expect written_key(7, pitch("C3")) == 7
}

test "the white keys, and two spellings of one sound" {
  scale = ["C4", "D4", "E4", "F4", "G4", "A4", "B4", "C5"]
  expect scale.map(name => pitch(name).semitones()) == [48, 50, 52, 53, 55, 57, 59, 60]
  expect pitch("B#3").semitones() == 48 and pitch("Dbb4").semitones() == 48
}

test "pitches and keys read back as they're written" (concert: ConcertPitch, key: Key) {
  expect parse_pitch(concert.text()) == concert
  expect parse_key(key_text(key)) == key
}

test "other words aren't pitches or keys" {
  expect parse_pitch(each("", "C", "C#", "H4", "c4", "C10", "C###4", "C#b4", "Cé")) is none
  expect parse_key(each("", "8#", "2", "-1b", "D")) is none
}
