// Scores for the tests: one that's written by hand, and ones that are made from generated values.
import ./reader
import ./score { Score }

const lantern_bytes: [u8] = embed "../examples/lantern.txt"

pub fn lantern_text() -> Text { lantern_bytes.utf8_lossy() }

pub fn score_of(text: Str) -> Score {
  reader.read_score(text) catch mistake { panic("line {mistake.line}: {mistake.message}") }
}

// There are few sounds, so that neighbors often match and can be tied.
pub table Sound | heads: Str {
  c             | "C4"
  e             | "E4"
  chord         | "C4+E4"
  rest          | "r"
}

pub data NoteSketch { sound: Sound, wants_tie: Bool, toggles_slur: Bool }

// A bar in which the player "reed" has two equal notes or nothing, and "drone" holds one note.
pub data BarSketch {
  has_mark: Bool,
  is_waltz: Bool,
  is_sharp: Bool,
  is_fast: Bool,
  on_clarinet: Bool,
  notes: (NoteSketch, NoteSketch)?,
}

pub type Sketch = List<BarSketch> where 1 <= it.size <= 10

// One of the reed's notes or rests, as it ends up in the score.
pub data Note {
  bar: Int,  // its number
  on_clarinet: Bool,
  heads: List<Text>,
  tied: List<Text> = [],  // the heads that are tied to the next note
  slur: Int? = none,      // shared by all the notes under one slur
}

// Returns two for each bar, and grants the ties and slurs that are possible.
pub fn notes_of(sketch: [BarSketch]) -> List<Note> {
  var notes = List<Note>(), wants_tie = List<Bool>(), slur: Int? = none
  for at, bar in sketch {
    silence = NoteSketch { sound: :rest, wants_tie: false, toggles_slur: false }
    (first, second) = bar.notes else (silence, silence)
    for each in [first, second] {
      var note = Note { bar: at + 1, on_clarinet: bar.on_clarinet, heads: [] }
      if each.sound != :rest {
        note.heads = each.sound.heads.split('+').map(head => "{head}")
        note.slur = if each.toggles_slur { slur else notes.size } else { slur }
        if each.toggles_slur {
          slur = if slur is none { notes.size } else { none }
        }
      }

      notes.push(note)
      wants_tie.push(each.wants_tie)
    }
  }

  for at in 1..notes.size {
    if wants_tie[at - 1] and notes[at - 1].on_clarinet == notes[at].on_clarinet {
      notes[at - 1].tied = notes[at - 1].heads.filter(head => notes[at].heads.has(head))
    }
  }

  notes
}

// Writes the bars that `notes` are in. Each one states its whole signature and its instrument.
pub fn text_of(sketch: [BarSketch], notes: [Note]) -> Text {
  var text = """
    title Sketch
    instrument flute sounds C4 needs 3s
    instrument clarinet sounds Bb3 needs 5s
    player drone on flute
    player reed on flute

    """
  for at in 0..notes.size by 2 {
    number = notes[at].bar
    bar = sketch[number - 1]
    text.add("bar {number} meter {if bar.is_waltz { "3/4" } else { "4/4" }}")
    text.add(" key {if bar.is_sharp { "1#" } else { "0" }}")
    text.add(" tempo 4={if bar.is_fast { 120 } else { 60 }}")
    text.add(if bar.has_mark { " mark M{number}\n" } else { "\n" })
    text.add("drone: {if bar.is_waltz { "2." } else { "1" }}:G4\n")
    text.add("switch reed to {if bar.on_clarinet { "clarinet" } else { "flute" }}\n")
    if bar.notes is none { continue }
    length = if bar.is_waltz { "4." } else { "2" }
    text.add("reed: {length}:{note_text(notes, at)} {length}:{note_text(notes, at + 1)}\n")
  }

  text
}

fn note_text(notes: [Note], at: Int) -> Text {
  note = notes[at]
  if note.heads.is_empty() { return "r" }
  heads = note.heads.map(head => if note.tied.has(head) { "{head}~" } else { "{head}" }).join("+")
  if note.slur is none { return heads }
  follows = notes[..at].any(other => other.slur == note.slur)
  leads = notes[at + 1..].any(other => other.slur == note.slur)
  if leads == follows { heads } else if leads { "{heads}(" } else { "{heads})" }
}

pub fn sketched(sketch: [BarSketch]) -> Score { score_of(text_of(sketch, notes_of(sketch))) }
