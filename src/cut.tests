import ./samples { Note, Sketch, lantern_text, notes_of, score_of, sketched, text_of }
import ./writer

fn bars(first: BarNumber, last: BarNumber) -> Passage { Passage { first, last } }

// Writes a flute's bars of 2/4, which `music` has with " | " between them.
fn flute(music: Str) -> Text {
  var text = "title T\ninstrument flute sounds C4 needs 1s\nplayer reed on flute\n"
  for at, notes in music.split_text(" | ").list() {
    text.add("bar {at + 1} meter 2/4 key 0 tempo 4=60\nreed: {notes}\n")
  }

  text
}

// Returns the notes that are left, and then the repairs.
fn without_bar_2(music: Str) -> Text {
  outcome = cut(score_of(flute(music)), [bars(2, 2)])
  notes = writer.score_text(outcome.score).lines().filter_map(line => line.strip_prefix("  reed: "))
  "{notes.join(" | ")}{outcome.repairs.map(repair => ", {repair.mend.name}").join("")}"
}

test without_bar_2 {
  "2:C4~ | 2:C4~ | 2:C4"               => "2:C4~ | 2:C4, tie_joined"
  "2:G#4~ | 2:G#4~ | 2:Ab4"            => "2:G#4~ | 2:Ab4, tie_joined"
  "2:C4~ | 4:C4 4:D4~ | 2:D4"          => "2:C4 | 2:D4, tie_out_dropped, tie_in_dropped"
  "2:C4~ | 4:C4 4:C5~ | 2:C5"          => "2:C4 | 2:C5, tie_out_dropped, tie_in_dropped"
  "2:C4~ | 2:C4 | 2:C4"                => "2:C4 | 2:C4, tie_out_dropped"
  "2:C4 | 2:C4~ | 2:C4"                => "2:C4 | 2:C4, tie_in_dropped"
  "2:C4~ | 2:C4"                       => "2:C4, tie_out_dropped"
  "2:C4~+E4~ | 2:C4+E4~ | 2:E4+G4"     => "2:C4+E4~ | 2:E4+G4, tie_out_dropped, tie_joined"
  "2:C4( | 2:D4 | 2:E4)"               => "2:C4( | 2:E4)"
  "8:B3 8:C4( 8:D4 8:r | 2:E4)"        => "8:B3 8:C4( 8:D4) 8:r, slur_shortened"
  "2:B3 | 2:C4( | 8:r 8:D4 8:E4) 8:F4" => "2:B3 | 8:r 8:D4( 8:E4) 8:F4, slur_shortened"
  "4:B3 4:C4( | 2:D4) | 2:E4"          => "4:B3 4:C4 | 2:E4, slur_dropped"
  "2:B3 | 4:C4( 4:D4) | 2:E4"          => "2:B3 | 2:E4"
}

test "passages may touch, overlap or come in any order" {
  lantern = score_of(lantern_text())
  whole = cut(lantern, [bars(5, 7)])
  expect cut(lantern, [bars(7, 7), bars(5, 6)]) == whole
  expect cut(lantern, [bars(5, 6), bars(6, 7), bars(6, 6)]) == whole
}

test "a later cut goes by the same bar numbers" {
  once = cut(score_of(lantern_text()), [bars(5, 7)]).score
  expect cut(once, [bars(4, 8)]).score.bars.map(each => each.number) == [1, 2, 3, 9, 10, 11, 12]
  expect cut(once, [bars(6, 9)]) fails :no_such_bar(6)
  expect cut(once, [bars(9, 13)]) fails :no_such_bar(13)
  expect cut(once, [bars(1, 4), bars(8, 12)]) fails :nothing_left
}

// The model works on a flat list of notes, which has no links to repair.
fn model_cut(notes: [Note], numbers: [BarNumber]) -> List<Note> {
  var left = List<Note>(), last_kept = -1
  for at, note in notes {
    if numbers.any(number => number == note.bar) { continue }
    if last_kept >= 0 {
      edit before = left[left.size - 1]
      is_same_instrument = before.on_clarinet == note.on_clarinet
      before.tied.retain(head => is_same_instrument and notes[at - 1].tied.has(head))
    }

    left.push(note)
    last_kept = at
  }

  if last_kept >= 0 { left[left.size - 1].tied = [] }
  left
}

test "a cut matches a simple model" (sketch: Sketch, choices: [Bool; 10]) {
  numbers = List.filled_by(sketch.size, at => u32(at + 1)).filter(number => choices[number - 1])
  passages = numbers.map(number => bars(number, number))
  if numbers.size == sketch.size {
    expect cut(sketched(sketch), passages) fails :nothing_left
  } else {
    expected = score_of(text_of(sketch, model_cut(notes_of(sketch), numbers)))
    expect cut(sketched(sketch), passages).score == expected
  }
}
