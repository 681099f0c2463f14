// What the notation is. The claims about the text of a score or a part use these
// definitions, and none of them is built into the program.
import ./bar { Event, Signature }
import ./links { Head, Spot }
import ./markings { Markings }
import ./pitch { ConcertPitch, Pitch }
import ./rhythm { Length }
import ./score { Score }

pub spec fn of_pitch(written: Pitch) -> [u8] {
  written.letter.symbol.bytes
    + "#".repeat(written.accidental)
    + "b".repeat(-written.accidental)
    + signed_decimal(written.octave)
}

pub spec fn of_length(length: Length) -> [u8] {
  signed_decimal(length.division) + ".".repeat(length.dots)
}

pub spec fn of_markings(written: Markings) -> [u8] {
  (if written.dynamic is some(dynamic) { dynamic.name.bytes + " " } else { "" })
    + (if written.hairpin is some(hairpin) { hairpin.sign.bytes + " " } else { "" })
    + (if written.technique is some(technique) { technique.name.bytes + " " } else { "" })
    + if written.words is some(text) { "\"" + text.bytes + "\" " } else { "" }
}

spec fn of_head(score: Score, head: Head, written: Pitch) -> [u8] {
  of_pitch(written) + if score.ties.any(tie => tie.start == head) { "~" } else { "" }
}

// `shown` gives the pitch to write for each of the score's.
pub spec fn heads(
  score: Score,
  spot: Spot,
  event: Event,
  shown: fn(ConcertPitch) -> Pitch,
) -> [[u8]] {
  range_list(0, event.pitches.size)
    .map(at => of_head(score, Head { spot, pitch: at }, shown(event.pitches[at])))
}

spec fn of_event(score: Score, spot: Spot, event: Event, shown: fn(ConcertPitch) -> Pitch) -> [u8] {
  of_markings(event.markings)
    + of_length(event.length)
    + ":"
    + (if event.pitches.size == 0 { "r" } else { heads(score, spot, event, shown).join("+") })
    + ")".bytes.repeat(score.slurs.count(slur => slur.end == spot))
    + "(".bytes.repeat(score.slurs.count(slur => slur.start == spot))
}

// Has the text of each event of the voice that begins at `start`.
pub spec fn of_events(
  score: Score,
  start: Spot,
  voice: [Event],
  shown: fn(ConcertPitch) -> Pitch,
) -> [[u8]] {
  range_list(0, voice.size)
    .map(at => of_event(score, Spot { ..start, event: at }, voice[at], shown))
}

spec fn of_key(key: Int) -> [u8] {
  if key == 0 {
    "0"
  } else if key < 0 {
    signed_decimal(-key) + "b"
  } else {
    signed_decimal(key) + "#"
  }
}

pub spec fn only_if(condition: Bool, text: [u8]) -> [[u8]] {
  if condition { [text] } else { [] }
}

// Has each part of `now` that isn't in force already.
pub spec fn changes(before: Signature?, now: Signature) -> [[u8]] {
  meter = signed_decimal(now.meter.beats) + "/" + signed_decimal(now.meter.unit)
  tempo = of_length(now.tempo.beat) + "=" + signed_decimal(now.tempo.per_minute)
  only_if(before?.meter != now.meter, "meter " + meter)
    + only_if(before?.key != now.key, "key " + of_key(now.key))
    + only_if(before?.tempo != now.tempo, "tempo " + tempo)
}
