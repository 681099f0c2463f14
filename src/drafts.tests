// Generated scores for the tests. A draft is music in a plain form that has no links, and shares
// no types or arithmetic with the program, so the tests' models can work on it.
import random { Rng }
import ./samples { score_of }
import ./score { Score }

// `letter` counts from C, and `sharps` is negative for flats.
pub data DraftPitch { letter: Int, sharps: Int, octave: Int }

pub fn DraftPitch.sound(self) -> Int { 12 * @octave + [0, 2, 4, 5, 7, 9, 11][@letter] + @sharps }

pub fn DraftPitch.text(self) -> Text {
  "{"CDEFGAB"[@letter..@letter + 1]}{"#".repeat(@sharps)}{"b".repeat(-@sharps)}{@octave}"
}

pub fn pitch_of(text: Str) -> DraftPitch {
  DraftPitch {
    letter: "CDEFGAB".find_bytes(text[..1]) else panic("{text} has no letter"),
    sharps: text.count("#") - text.count("b"),
    octave: text[1..].trim_chars(ascii_set("#b")).to_int() else panic("{text} has no octave"),
  }
}

pub data NoteHead { pitch: DraftPitch, is_tied: Bool = false }

// The markings that are written on a note. `words` has its quotes.
pub data Signs {
  dynamic: Text? = none,
  hairpin: Text? = none,
  technique: Text? = none,
  words: Text? = none,
}

pub fn Signs.list(self) -> List<Text> {
  [@dynamic, @hairpin, @technique, @words].filter_map(sign => sign)
}

// A note, a chord or a rest. `slurs` has an id for each slur that it's under.
pub data Note {
  value: Value,
  heads: List<NoteHead>,
  slurs: List<Int> = [],
  signs: Signs = Signs {},
}

// A step is a 24th of a whole note.
pub table Value  | symbol: Str | steps: Int {
  whole          | "1"         | 24
  dotted_half    | "2."        | 18
  half           | "2"         | 12
  dotted_quarter | "4."        | 9
  quarter        | "4"         | 6
  eighth         | "8"         | 3
  triplet        | "12"        | 2
  sextuplet      | "24"        | 1
}

pub table Time | symbol: Str | steps: Int {
  common       | "4/4"       | 24
  alla_breve   | "2/2"       | 24
  waltz        | "3/4"       | 18
  jig          | "6/8"       | 18
  pickup       | "1/4"       | 6
}

pub table Pace | symbol: Str | steps_per_minute: Int {
  slow         | "4=60"      | 360
  fast         | "4=120"     | 720
  lilting      | "4.=80"     | 720
  uneven       | "2=97"      | 1164
}

pub data DraftInstrument { name: Text, sounds: DraftPitch, seconds: Int, mute_seconds: Int? }
pub data DraftStaff { instrument: DraftInstrument, mute: Text?, voices: List<List<Note>> }

pub fn DraftStaff.has_same_setup(self, other: DraftStaff) -> Bool {
  @instrument == other.instrument and @mute == other.mute
}

pub data DraftBar {
  number: u32,
  mark: Text?,
  cue: Text?,
  time: Time,
  key: Int,
  pace: Pace,
  staves: List<DraftStaff>,
}

pub data Draft { instruments: List<DraftInstrument>, players: List<Text>, bars: List<DraftBar> }

// The sizes are apart from the seed, so that a failing draft can shrink.
pub data Recipe { seed: u64, bars: BarCount, players: PlayerCount }
type BarCount = Int where 1 <= it <= 16
type PlayerCount = Int where 1 <= it <= 3

const most_voices = 3

// Picks one of the draft's players.
pub fn Recipe.player(self) -> Size { Int(@seed % u64(@players)) }

pub fn Recipe.draft(self) -> Draft {
  var rng = random.stream(@seed, @bars)
  instruments = ["pipe", "horn", "viol"].map(name => random_instrument(edit rng, name))
  players = ["ann", "bo", "cy"][..@players].map(name => "{name}")
  var bars = List<DraftBar>()
  for _ in 0..@bars {
    bars.push(random_bar(edit rng, bars.last(), instruments, @players))
  }

  for player in 0..@players {
    if @bars > 8 and rng.chance(0.5) { add_long_rest(edit rng, edit bars, player) }
    for voice in 0..most_voices {
      add_ties(edit rng, edit bars, player, voice)
      add_slurs(edit rng, edit bars, player, voice)
    }
  }

  Draft { instruments, players, bars }
}

fn one_of<T: Copy>(edit rng: Rng, items: [T]) -> T { items[rng.below(items.size)] }

// Most things stay as they were in the bar before, so that silent bars can be grouped.
fn kept_or_one_of<T: Copy>(edit rng: Rng, take before: T?, items: [T]) -> T {
  if rng.chance(0.8) and before is some(kept) { kept } else { one_of(edit rng, items) }
}

fn random_pitch(edit rng: Rng) -> DraftPitch {
  DraftPitch { letter: rng.below(7), sharps: rng.below(5) - 2, octave: rng.below(10) }
}

// Some of these look like other notation.
fn random_words(edit rng: Rng) -> Text {
  one_of(edit rng, ["dry", "Go, now", " two  spaces ", "# 4:C4~", "mark", "più p"])
}

fn random_instrument(edit rng: Rng, name: Str) -> DraftInstrument {
  usual = ["C4", "C4", "C5", "Bb3", "A3", "F3", "Eb2"].map(pitch_of)
  sounds = if rng.chance(0.75) { one_of(edit rng, usual) } else { random_pitch(edit rng) }
  mute_seconds = if rng.chance(0.6) { rng.below(9) } else { none }
  DraftInstrument { name, sounds, seconds: rng.below(9), mute_seconds }
}

fn random_bar(
  edit rng: Rng,
  before: (read DraftBar)?,
  instruments: [DraftInstrument],
  players: Int,
) -> DraftBar {
  number = match before {
    some(bar) => bar.number + if rng.chance(0.9) { 1 } else { u32(2 + rng.below(3)) }
    none => one_of(edit rng, [u32(0), 1, 1, 95, 4_294_967_200])
  }

  time = kept_or_one_of(edit rng, before?.time, Time.all)
  var staves = List<DraftStaff>()
  for player in 0..players {
    var voices = List<List<Note>>()
    for _ in 0..one_of(edit rng, [0, 0, 0, 1, 1, 2, 2, most_voices]) {
      voices.push(random_voice(edit rng, time))
    }

    held = before.map(bar => bar.staves[player].instrument)
    instrument = kept_or_one_of(edit rng, held, instruments)
    var mute = before?.staves[player].mute
    if rng.chance(0.3) { mute = one_of<Text?>(edit rng, [none, "cup", "hat"]) }
    if instrument.mute_seconds is none { mute = none }
    staves.push(DraftStaff { instrument, mute, voices })
  }

  DraftBar {
    number,
    mark: if rng.chance(0.15) { "M{number}" } else { none },
    cue: if rng.chance(0.1) { random_words(edit rng) } else { none },
    time,
    key: kept_or_one_of(edit rng, before?.key, List.filled_by(15, at => at - 7)),
    pace: kept_or_one_of(edit rng, before?.pace, Pace.all),
    staves,
  }
}

fn random_voice(edit rng: Rng, time: Time) -> List<Note> {
  var notes = List<Note>(), steps_left = time.steps
  while steps_left > 0 {
    value = one_of(edit rng, Value.all.filter(each => each.steps <= steps_left).first_items(4))
    var heads = List<NoteHead>()
    for _ in 0..one_of(edit rng, [0, 0, 1, 1, 1, 2, 3]) {
      heads.push(NoteHead { pitch: random_note_pitch(edit rng) })
    }

    signs = if heads.is_empty() { Signs {} } else { random_signs(edit rng) }
    notes.push(Note { value, heads, signs })
    steps_left -= value.steps
  }

  notes
}

// Most notes have none, so that markings last, and most dynamics are alike, so that they recur.
fn random_signs(edit rng: Rng) -> Signs {
  var signs = Signs {}
  if rng.chance(0.2) {
    signs.dynamic = one_of(edit rng, ["p", "p", "f", "f", "mp", "fff"])
  }

  if rng.chance(0.2) { signs.hairpin = one_of(edit rng, ["<", ">"]) }
  if rng.chance(0.2) { signs.technique = one_of(edit rng, ["pizz", "arco"]) }
  if rng.chance(0.1) { signs.words = "\"{random_words(edit rng)}\"" }
  signs
}

// Returns the dynamic, hairpin, and pizz or arco that a note is played with, by looking back from
// it.
pub fn played_with(bars: [DraftBar], at: Int, player: Int, voice: Int, event: Int) -> Signs {
  var all = List<Signs>(), on_this_instrument = List<Signs>()
  for position, bar in bars[..at + 1] {
    notes = bar.staves[player].voices.get(voice) else continue
    signs =
      notes.first_items(if position == at { event + 1 } else { notes.size }).map(note => note.signs)
    all.extend(signs)
    if bar.staves[player].instrument == bars[at].staves[player].instrument {
      on_this_instrument.extend(signs)
    }
  }

  Signs {
    dynamic: all.last_where(signs => signs.dynamic is not none)?.dynamic,
    hairpin: all.last_where(
      signs => signs.dynamic is not none or signs.hairpin is not none
    )?.hairpin,
    technique: on_this_instrument.last_where(signs => signs.technique is not none)?.technique
      else "arco",
  }
}

// Most notes have one of two sounds, so that neighbors can often be tied.
fn random_note_pitch(edit rng: Rng) -> DraftPitch {
  if rng.chance(0.25) { return random_pitch(edit rng) }
  pitch_of(["C4", "C4", "B#3", "G#4", "Ab4"][rng.below(5)])
}

// This is about as long as brings a reminder.
fn add_long_rest(edit rng: Rng, edit bars: List<DraftBar>, player: Int) {
  count = 7 + rng.below(3)
  start = rng.below(bars.size - count + 1)
  for edit bar in bars[start..start + count] { bar.staves[player].voices.clear() }
}

fn add_ties(edit rng: Rng, edit bars: List<DraftBar>, player: Int, voice: Int) {
  for at in 0..bars.size {
    staff = bars[at].staves[player]
    var notes = copy staff.voices.get(voice) else continue
    count = notes.size
    if at + 1 < bars.size and bars[at + 1].staves[player].has_same_setup(staff) {
      if bars[at + 1].staves[player].voices.get(voice) is some(more) { notes.push(more[0]) }
    }

    for event in 0..min(count, notes.size - 1) {
      technique = played_with(bars, at, player, voice, event).technique
      if (notes[event + 1].signs.technique else technique) != technique { continue }
      for edit head in bars[at].staves[player].voices[voice][event].heads {
        sound = head.pitch.sound()
        head.is_tied =
          notes[event + 1].heads.any(next => next.pitch.sound() == sound) and rng.chance(0.75)
      }
    }
  }
}

// Slurs may nest, or share a note. One that's left open ends on the voice's last note.
fn add_slurs(edit rng: Rng, edit bars: List<DraftBar>, player: Int, voice: Int) {
  var open = List<Int>(), next_id = 0
  for edit bar in bars {
    edit notes = bar.staves[player].voices.get(voice) else continue
    for edit note in notes {
      if note.heads.is_empty() { continue }
      note.slurs = open
      while not open.is_empty() and rng.chance(0.35) { _ = open.pop() }
      while rng.chance(0.25) {
        open.push(next_id)
        note.slurs.push(next_id)
        next_id += 1
      }
    }
  }
}

// A note's bar number, and its position in its voice there.
pub data Place { number: u32, event: Int }

pub fn Draft.notes_under(self, player: Int, voice: Int, slur: Int) -> List<Place> {
  var places = List<Place>()
  for bar in @bars {
    notes = bar.staves[player].voices.get(voice) else continue
    for event, note in notes {
      if note.slurs.has(slur) { places.push(Place { number: bar.number, event }) }
    }
  }

  places
}

// Returns the parentheses that follow a note. A slur with only one note isn't written.
pub fn Draft.slur_signs(self, bar: DraftBar, player: Int, voice: Int, event: Int) -> Text {
  here = Place { number: bar.number, event }
  ids = bar.staves[player].voices[voice][event].slurs
  slurs = ids.map(id => @notes_under(player, voice, id)).filter(notes => notes.size > 1)
  ")".repeat(slurs.count(notes => notes.last() == here))
    + "(".repeat(slurs.count(notes => notes.first() == here))
}

fn key_name(key: Int) -> Text { "{key.abs()}{["b", "", "#"][key.sign() + 1]}" }

pub fn DraftBar.signature(self) -> List<Text> {
  ["meter {@time.symbol}", "key {key_name(@key)}", "tempo {@pace.symbol}"]
}

// Each bar states its whole signature, its instruments and their mutes. Markings come backwards.
pub fn Draft.text(self) -> Text {
  var text = "title Draft\n"
  for each in @instruments {
    text.add("instrument {each.name} sounds {each.sounds.text()} needs {each.seconds}s")
    text.add(if each.mute_seconds is some(seconds) { " mute {seconds}s\n" } else { "\n" })
  }

  for name in @players { text.add("player {name} on {@instruments[0].name}\n") }
  for bar in @bars {
    text.add("bar {bar.number} {bar.signature().join(" ")}")
    if bar.cue is some(cue) { text.add(" cue \"{cue}\"") }
    text.add(if bar.mark is some(mark) { " mark {mark}\n" } else { "\n" })
    for player, staff in bar.staves {
      text.add("switch {@players[player]} to {staff.instrument.name}\n")
      text.add("mute {@players[player]} {staff.mute else "off"}\n")
      for voice, notes in staff.voices {
        text.add("{@players[player]}:")
        for event, note in notes {
          for sign in reverse note.signs.list() { text.add(" {sign}") }
          text.add(" {note.text()}{@slur_signs(bar, player, voice, event)}")
        }

        text.add("\n")
      }
    }
  }

  text
}

pub fn Note.text(self) -> Text {
  heads = @heads.map(head => head.pitch.text() + if head.is_tied { "~" } else { "" })
  "{@value.symbol}:{if heads.is_empty() { "r" } else { heads.join("+") }}"
}

pub fn Draft.score(self) -> Score { score_of(@text()) }
