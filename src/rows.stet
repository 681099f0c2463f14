// Divides a player's bars into the rows of their part.
import ./bar { Bar }

// The bars at positions `start..end`: one that has notes, or a group of silent ones.
pub data Row { start: Size, end: Size } where start < end

pub fn rows_for(bars: [Bar], player: Size) -> List<Row> {
  require bars.all(bar => player < bar.staves.size)

  // Every bar is counted once, in order.
  claim covers(result, bars.size)

  // A group never hides a note, a rehearsal mark, a cue, a change of meter, key or tempo, or a cut.
  claim every row in result {
    every at in row.start + 1..row.end {
      has_no_notes(bars[at - 1], player)
        and has_no_notes(bars[at], player)
        and bars[at].mark is none
        and bars[at].cue is none
        and bars[at].signature == bars[at - 1].signature
        and bars[at].number == bars[at - 1].number + 1
    }
  }

  // Nothing else breaks a group.
  claim every row in result {
    if row.start > 0 {
      not continues_rest(bars[row.start - 1], bars[row.start], player)
    }
  }

  var rows = List<Row>(), start = 0
  for end in 1..bars.size + 1 {
    invariant covers(rows, start) and if end > bars.size { start == bars.size }

    if end == bars.size or not continues_rest(bars[end - 1], bars[end], player) {
      rows.push(Row { start, end })
      start = end
    }
  }

  rows
}

fn continues_rest(before: Bar, bar: Bar, player: Size) -> Bool {
  before.staves[player].is_silent()
    and bar.staves[player].is_silent()
    and bar.mark is none
    and bar.cue is none
    and bar.signature == before.signature
    and bar.directly_follows(before)
}

spec fn covers(rows: [Row], bar_count: Int) -> Bool {
  if rows.size == 0 { return bar_count == 0 }
  rows[0].start == 0
    and rows[rows.size - 1].end == bar_count
    and every at in 1..rows.size { rows[at].start == rows[at - 1].end }
}

pub spec fn has_no_notes(bar: Bar, player: Size) -> Bool {
  every voice in bar.staves[player].voices {
    every event in voice { event.pitches.size == 0 }
  }
}
