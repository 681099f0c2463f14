// Repairs the ties and slurs that led into or out of a cut.
import ./links { Head, Slur, Spot, Tie, is_same_head, ties_into }
import ./score { Score }
import ./survivors { Survivors, a_note_is_played_as_it_was }

pub table Mend    | text: Str {
  tie_joined      | "tie is joined across the cut"
  tie_out_dropped | "tie into the cut is dropped"
  tie_in_dropped  | "tie out of the cut is dropped, so the note starts afresh"
  slur_shortened  | "slur is shortened"
  slur_dropped    | "slur is dropped, since only one of its notes is left"
}

// `spot` is a note of the new score.
pub data Repair { spot: Spot, mend: Mend }

// A note that was tied into the cut is tied to the note after the cut, if that one was tied out of
// it and has the same pitch. Each tie out of the cut is joined to at most one. Any other tie that
// has lost an end is dropped. A silenced player has no note in the next bar, so nothing is joined.
pub fn repaired_ties(score: Score, left: Survivors, edit repairs: List<Repair>) -> List<Tie> {
  proved require left.are_from(score) and left.are_played_as_in(score)
  claim every tie in result { tie.fits(left.bars) }
  claim every tie in score.ties {
    if left.keeps(tie.start.spot) and left.keeps(tie.end.spot) {
      result.has(Tie { start: left.moved_head(tie.start), end: left.moved_head(tie.end) })
    }
  }

  claim every tie in result {
    began_tie(left, score, tie.start) and ended_tie(left, score, tie.end)
  }

  claim every head: Head {
    result.count(tie => tie.end == head) <= ties_into(score.bars, score.ties, left.bars, head)
  }

  claim every head: Head {
    if left.spares(head.spot.player) {
      result.any(tie => tie.start == head) == score.ties.any(tie => tie.start == head)
    }
  }

  // How many ties out of the cut are still waiting at each head. A unison can have several.
  var loose_ends = Map<Head, Int>()
  for at, tie in score.ties {
    invariant every head: Head {
      (loose_ends.get(head) else 0) + whole_ties_into(left, score, score.ties[..at], head)
        <= ties_into(score.bars, score.ties[..at], left.bars, head)
    }

    invariant every head: Head {
      if (loose_ends.get(head) else 0) > 0 { ended_tie(left, score, head) }
    }

    if not left.keeps(tie.start.spot) and left.keeps(tie.end.spot) {
      loose_ends.increment(left.moved_head(tie.end))
    }
  }

  var ties = List<Tie>()
  for at, tie in score.ties {
    invariant every each in ties {
      began_tie(left, score, each.start) and ended_tie(left, score, each.end)
    }

    invariant every head: Head {
      if (loose_ends.get(head) else 0) > 0 { ended_tie(left, score, head) }
    }

    invariant every head: Head { (loose_ends.get(head) else 0) >= 0 }
    invariant every head: Head {
      ties.count(each => each.end == head)
          + (loose_ends.get(head) else 0)
          + whole_ties_into(left, score, score.ties[at..], head)
        <= ties_into(score.bars, score.ties, left.bars, head)
    }

    if not left.keeps(tie.start.spot) { continue }
    start = left.moved_head(tie.start)
    if left.keeps(tie.end.spot) {
      proof a_whole_tie_still_fits(score, left, tie)
      ties.push(Tie { start, end: left.moved_head(tie.end) })
    } else if links.tie_from(left.bars, start, end => (loose_ends.get(end) else 0) > 0)
        is some(joined) {
      ties.push(joined)
      loose_ends[joined.end] -= 1
      repairs.push(Repair { spot: start.spot, mend: :tie_joined })
    } else {
      repairs.push(Repair { spot: start.spot, mend: :tie_out_dropped })
    }
  }

  for end, count in loose_ends {
    repairs.grow_by(count, Repair { spot: end.spot, mend: :tie_in_dropped })
  }

  ties
}

// A slur goes on covering those of its notes that survive, if there are at least two.
pub fn repaired_slurs(score: Score, left: Survivors, edit repairs: List<Repair>) -> List<Slur> {
  proved require left.are_from(score)
  claim every slur in result { slur.fits(left.bars) }
  claim every slur in score.slurs {
    if left.keeps(slur.start) and left.keeps(slur.end) {
      result.has(Slur { start: left.moved(slur.start), end: left.moved(slur.end) })
    }
  }

  claim every spot: Spot {
    if left.spares(spot.player) {
      result.count(slur => slur.start == spot) == score.slurs.count(slur => slur.start == spot)
        and result.count(slur => slur.end == spot) == score.slurs.count(slur => slur.end == spot)
    }
  }

  var slurs = List<Slur>()
  for at, slur in score.slurs {
    invariant every spot: Spot {
      if left.spares(spot.player) {
        slurs.count(each => each.start == spot)
            == score.slurs[..at].count(each => each.start == spot)
          and slurs.count(each => each.end == spot)
            == score.slurs[..at].count(each => each.end == spot)
      }
    }

    if left.keeps(slur.start) and left.keeps(slur.end) {
      slurs.push(Slur { start: left.moved(slur.start), end: left.moved(slur.end) })
      continue
    }

    notes = surviving_notes(slur, left)
    start = notes.first() else continue
    end = notes[notes.size - 1]
    if start.is_before(end) {
      slurs.push(Slur { start, end })
      repairs.push(Repair {
        spot: if left.keeps(slur.start) { end } else { start },
        mend: :slur_shortened,
      })
    } else {
      repairs.push(Repair { spot: start, mend: :slur_dropped })
    }
  }

  slurs
}

// Returns where the notes under an old slur are in the new score, in order.
fn surviving_notes(slur: Slur, left: Survivors) -> List<Spot> {
  claim every spot in result {
    links.is_note_at(left.bars, spot)
      and spot.player == slur.start.player
      and spot.voice == slur.start.voice
  }

  start = left.moved(slur.start)
  end = left.moved(slur.end)
  var notes = List<Spot>()
  for bar in start.bar..left.kept_before[slur.end.bar + 1] {
    voice = left.bars[bar].staves[start.player].voices.get(start.voice) else continue
    for event in 0..voice.size {
      spot = Spot { ..start, bar, event }
      is_outside = (left.keeps(slur.start) and spot.is_before(start))
        or (left.keeps(slur.end) and end.is_before(spot))
      if not is_outside and not voice[event].is_rest() { notes.push(spot) }
    }
  }

  notes
}

// The rest of this file is only for proofs.

proof fn a_whole_tie_still_fits(score: Score, left: Survivors, tie: Tie) {
  require left.are_from(score) and left.are_played_as_in(score)
  require tie.fits(score.bars) and left.keeps(tie.start.spot) and left.keeps(tie.end.spot)
  claim Tie { start: left.moved_head(tie.start), end: left.moved_head(tie.end) }.fits(left.bars)

  a_note_is_played_as_it_was(score, left, tie.start.spot)
  a_note_is_played_as_it_was(score, left, tie.end.spot)
  prove left.moved(tie.end.spot) == left.moved(tie.start.spot).next(left.bars)
}

// These say what a head of the new score did in the old one.
spec fn began_tie(left: Survivors, score: Score, head: Head) -> Bool {
  require left.kept_before.size == score.bars.size + 1 and left.silenced.size == score.bars.size

  any tie in score.ties {
    left.keeps(tie.start.spot) and head == left.moved_head(tie.start)
  }
}

spec fn ended_tie(left: Survivors, score: Score, head: Head) -> Bool {
  require left.kept_before.size == score.bars.size + 1 and left.silenced.size == score.bars.size

  any tie in score.ties {
    left.keeps(tie.end.spot) and head == left.moved_head(tie.end)
  }
}

// Counts those of `ties` that ended on a head of the new score, and whose starts are left too.
spec fn whole_ties_into(left: Survivors, score: Score, ties: [Tie], head: Head) -> Int {
  ties.count(tie => {
    is_same_head(score.bars, tie.end, left.bars, head)
      and tie.start.spot.bar + 1 < left.kept_before.size
      and tie.start.spot.bar < left.silenced.size
      and left.keeps(tie.start.spot)
  })
}
