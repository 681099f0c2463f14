// Note lengths, meters and tempos. Time is counted in whole ticks, so that tuplets add up exactly.
import ./notation
import ./timing

// The ways to divide a whole note: down to 128ths, and by tuplets of 3, 5, 7, 9, 11 and 13.
const divisions = 128 * 9 * 5 * 7 * 11 * 13

// Three dots add seven eighths, so each division is eight ticks.
const whole_note_ticks = 8 * divisions

// How many of this note fill a whole note, so 4 is a quarter and 12 is a triplet eighth.
type Division = Int where 1 <= it <= divisions and divisions % it == 0
type Dots = Int where 0 <= it <= 3
pub data Length { division: Division, dots: Dots = 0 }

type Beats = Int where 1 <= it <= 255
type BeatUnit = Int where it is 1 | 2 | 4 | 8 | 16 | 32 | 64 | 128
pub data Meter { beats: Beats, unit: BeatUnit }

type BeatsPerMinute = Int where 1 <= it <= 999
pub data Tempo { beat: Length, per_minute: BeatsPerMinute }

table eighths_of_plain_length(dots: Dots) -> Int {
  0    => 8
  1    => 12
  2    => 14
  else => 15
}

pub fn Length.ticks(self) -> Int {
  // Each dot adds half of what the one before it added.
  claim result * @division * (1 << @dots) == whole_note_ticks * ((2 << @dots) - 1)
  claim 0 < result < 2 * whole_note_ticks

  divisions / @division * eighths_of_plain_length(@dots)
}

pub fn Meter.ticks(self) -> Int {
  claim result * @unit == @beats * whole_note_ticks

  whole_note_ticks / @unit * @beats
}

// Returns how long up to a bar's worth of ticks lasts. It's rounded up to a microsecond, so that
// rests which add up to exactly enough time aren't found to be short.
pub fn Tempo.time_for(self, ticks: Int) -> Duration {
  claim result.micros() == timing.micros(self, ticks)

  (ticks * 60_000_000).ceil_div(@beat.ticks() * @per_minute) * 1us
}

// Writes a number of ticks as a fraction of a whole note, such as 7/8.
pub fn fraction_text(ticks: Int) -> Text {
  common = ticks.gcd(whole_note_ticks)
  "{ticks / common}/{whole_note_ticks / common}"
}

pub fn Length.text(self) -> Text {
  claim result == notation.of_length(self)

  "{@division}{".".repeat(@dots)}"
}

pub fn Meter.text(self) -> Text { "{@beats}/{@unit}" }

pub fn Tempo.text(self) -> Text { "{@beat.text()}={@per_minute}" }

// Reads a length such as 4, or 8. for a dotted eighth.
pub fn parse_length(text: Str) -> Length? {
  dots = try Dots.of(text.count("."))
  digits = try text.strip_suffix(".".repeat(dots))
  Length { division: try Division.of(try digits.parse_digits(10)), dots }
}

// Reads a meter such as 6/8.
pub fn parse_meter(text: Str) -> Meter? {
  (beats, some(unit)) = text.cut('/') else return none
  Meter {
    beats: try Beats.of(try beats.parse_digits(10)),
    unit: try BeatUnit.of(try unit.parse_digits(10)),
  }
}

// Reads a tempo such as 4=120.
pub fn parse_tempo(text: Str) -> Tempo? {
  (beat, some(rate)) = text.cut('=') else return none
  Tempo {
    beat: try parse_length(beat),
    per_minute: try BeatsPerMinute.of(try rate.parse_digits(10)),
  }
}
