// Pitches and key signatures, and how a transposing instrument writes them.
import ./notation

// `fifths` is the letter's place on the line of fifths, where each step up adds a sharp to a key.
pub table Letter | symbol: Str | semitones: Int | fifths: Int {
  c              | "C"         | 0              | 0
  d              | "D"         | 2              | 2
  e              | "E"         | 4              | 4
  f              | "F"         | 5              | -1
  g              | "G"         | 7              | 1
  a              | "A"         | 9              | 3
  b              | "B"         | 11             | 5
}

// The number of sharps, or of flats if it's negative.
pub type Accidental = Int where -2 <= it <= 2
pub type Key = Int where -7 <= it <= 7

// This is wide enough for any concert pitch as any instrument writes it.
type Octave = Int where -10 <= it <= 20

// C4 is middle C.
pub data Pitch { letter: Letter, accidental: Accidental, octave: Octave }
pub type ConcertPitch = Pitch where 0 <= it.octave <= 9

pub const middle_c: ConcertPitch = Pitch { letter: :c, accidental: 0, octave: 4 }

// Counts from C0. Two spellings of one sound, such as G#4 and Ab4, give the same number.
pub fn Pitch.semitones(self) -> Int {
  // The other claims rest on this number. These fix it: a fifth is 7 semitones, and an octave's
  // letters run up from C.
  claim (result - 7 * @fifths()) % 12 == 0
  claim 0 <= result - @accidental - 12 * @octave < 12

  12 * @octave + @letter.semitones + @accidental
}

fn Pitch.fifths(self) -> Int { @letter.fifths + 7 * @accidental }

// Returns the signature that an instrument reads, where `sounds` is what its written C4 sounds as.
// A transposed key with over six sharps or flats is respelled, so C sharp major becomes D flat.
pub fn written_key(concert: Key, sounds: ConcertPitch) -> Key {
  // A key's major scale starts 7 semitones higher for each sharp, so this says that the written
  // key, played on the instrument, sounds as the concert key.
  claim (7 * result + sounds.semitones() - 7 * concert) % 12 == 0

  // It's only respelled if it has to be.
  claim if -6 <= concert - sounds.fifths() <= 6 { result == concert - sounds.fifths() }
  claim if sounds.fifths() == 0 { result == concert } else { -6 <= result <= 6 }

  if sounds.fifths() == 0 { return concert }
  respelled(concert - sounds.fifths(), -6, 6)
}

// Returns the note to write so that the instrument sounds `concert`. It's spelled to suit the
// written key, unless that would take a triple sharp or flat.
pub fn written_pitch(concert: ConcertPitch, key: Key, sounds: ConcertPitch) -> Pitch {
  claim result.semitones() + (sounds.semitones() - middle_c.semitones()) == concert.semitones()
  claim if sounds == middle_c { result == concert }

  // A note that needs no accidental in the concert key needs none in the written one.
  claim if concert.is_in(key) { result.is_in(written_key(key, sounds)) }

  // The line of fifths runs from F double flat to B double sharp.
  fifths = respelled(concert.fifths() + written_key(key, sounds) - key, -15, 19)
  letter = letter_at((fifths + 1).floor_mod(7))
  accidental = (fifths + 1).floor_div(7)
  semitones = concert.semitones() + middle_c.semitones() - sounds.semitones()
  Pitch { letter, accidental, octave: (semitones - letter.semitones - accidental) / 12 }
}

spec fn Pitch.is_in(self, key: Int) -> Bool { key - 1 <= @fifths() <= key + 5 }

table letter_at(fifths_above_f: Int) -> Letter {
  0    => :f
  1    => :c
  2    => :g
  3    => :d
  4    => :a
  5    => :e
  else => :b
}

// Twelve fifths lead to another spelling of the same note. This takes as few such turns as it can
// to land between `low` and `high`.
fn respelled(fifths: Int, low: Int, high: Int) -> Int {
  if fifths > high { return fifths - (fifths - high).round_up(12) }
  if fifths < low { return fifths + (low - fifths).round_up(12) }
  fifths
}

pub fn Pitch.text(self) -> Text {
  claim result == notation.of_pitch(self)

  signs = (if @accidental < 0 { "b" } else { "#" }).repeat(@accidental.abs())
  "{@letter.symbol}{signs}{@octave}"
}

// Reads a pitch such as C4, F#5 or Bbb2.
pub fn parse_pitch(text: Str) -> ConcertPitch? {
  letter = try Letter.all.first_where(each => text.starts_with(each.symbol))
  if text.size < 2 or not text.is_ascii() { return none }
  accidental = match text[1..text.size - 1] {
    "bb" => -2
    "b" => -1
    "" => 0
    "#" => 1
    "##" => 2
    else => return none
  }

  Pitch { letter, accidental, octave: try text[text.size - 1..].parse_digits(10) }
}

pub fn key_text(key: Key) -> Text {
  if key > 0 { "{key}#" } else if key < 0 { "{-key}b" } else { "0" }
}

// Reads a key signature such as 2#, 3b or 0.
pub fn parse_key(text: Str) -> Key? {
  for key in -7..=7 {
    if key_text(key) == text { return key }
  }

  none
}
