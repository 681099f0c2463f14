// Takes bars out of a score, or one player out of some bars. It restates the markings that went
// with them, and repairs the ties and slurs that led into or out of them.
import ./bar { BarNumber, only_add_to }
import ./lasting
import ./links { Head, Slur, Spot, Tie, is_same_head, is_same_spot, ties_into }
import ./score { Score }
import ./selection { Passage, is_cut }
import ./survivors { Survivors, a_note_is_played_as_it_was, survivors_of }
import ./untouched { is_same_for }

pub type CutError = no_such_bar(BarNumber) | nothing_left

pub table Mend    | text: Str {
  tie_joined      | "tie is joined across the cut"
  tie_out_dropped | "tie into the cut is dropped"
  tie_in_dropped  | "tie out of the cut is dropped, so the note starts afresh"
  slur_shortened  | "slur is shortened"
  slur_dropped    | "slur is dropped, since only one of its notes is left"
}

// `spot` is a note of the new score.
pub data Repair { spot: Spot, mend: Mend }
pub data Outcome { score: Score, repairs: List<Repair> }

// If there's a `player`, the bars stay, and only that player's voices in them go.
pub fn cut(score: Score, passages: [Passage], player: Size? = none) -> Outcome {
  require if player is some(one) { one < score.header.players.size }

  // Just the named bars go, and nothing about the others changes, except that notes gain markings.
  claim if succeeds and player is none {
    result.score.header == score.header
      and only_add_to(result.score.bars, score.bars.filter(bar => {
        passages.all(passage => bar.number < passage.first or bar.number > passage.last)
      }))
  }

  // A player has nothing in the named bars, and keeps every note in the others. Every bar stays.
  claim if succeeds and player is not none {
    result.score.header == score.header
      and result.score.bars.size == score.bars.size
      and every at, bar in score.bars {
        if passages.any(passage => passage.first <= bar.number <= passage.last) {
          result.score.bars[at].is_left_of(bar, player)
        } else {
          result.score.bars[at].only_adds_to(bar)
        }
      }
  }

  // Nobody else gains or loses anything.
  claim if succeeds and player is some(one) {
    every other: Size {
      if other != one { is_same_for(result.score, score, other) }
    }
  }

  // Every note that's left has the dynamic, hairpin, and pizz or arco that it had.
  claim if succeeds {
    every was: Spot, now: Spot {
      if links.is_note_at(score.bars, was)
          and survives(score, passages, player, was)
          and is_same_spot(score.bars, was, result.score.bars, now) {
        links.is_note_at(result.score.bars, now)
          and lasting.manner_at(result.score.bars, now) == lasting.manner_at(score.bars, was)
      }
    }
  }

  // A cut is only refused if it names a bar that isn't there, or would leave none.
  claim succeeds
    == (passages.all(passage => has_bar(score, passage.first) and has_bar(score, passage.last))
      and (player is not none or score.bars.any(bar => not is_cut(passages, bar.number))))

  // A tie or a slur that keeps both of its ends is never lost.
  claim if succeeds {
    every tie in score.ties {
      if survives(score, passages, player, tie.start.spot)
          and survives(score, passages, player, tie.end.spot) {
        any kept in result.score.ties {
          is_same_head(score.bars, tie.start, result.score.bars, kept.start)
            and is_same_head(score.bars, tie.end, result.score.bars, kept.end)
        }
      }
    }
  }

  claim if succeeds {
    every slur in score.slurs {
      if survives(score, passages, player, slur.start)
          and survives(score, passages, player, slur.end) {
        any kept in result.score.slurs {
          is_same_spot(score.bars, slur.start, result.score.bars, kept.start)
            and is_same_spot(score.bars, slur.end, result.score.bars, kept.end)
        }
      }
    }
  }

  // No tie is invented, so a note that was released is still released, and one that was struck is
  // still struck.
  claim if succeeds {
    every kept in result.score.ties {
      (any tie in score.ties {
        is_same_head(score.bars, tie.start, result.score.bars, kept.start)
      })
        and any tie in score.ties {
          is_same_head(score.bars, tie.end, result.score.bars, kept.end)
        }
    }
  }

  // Nor does a note gain a tie, so no more of a unison's notes are held than before.
  claim if succeeds {
    every kept in result.score.ties {
      result.score.ties.count(tie => tie.end == kept.end)
        <= ties_into(score.bars, score.ties, result.score.bars, kept.end)
    }
  }

  for passage in passages {
    if not has_bar(score, passage.first) { fail CutError.no_such_bar(passage.first) }
    if not has_bar(score, passage.last) { fail CutError.no_such_bar(passage.last) }
  }

  left = survivors_of(score, passages, player)
  if left.bars.is_empty() { fail CutError.nothing_left }

  prove every was: Spot, now: Spot {
    if links.is_note_at(score.bars, was)
        and survives(score, passages, player, was)
        and is_same_spot(score.bars, was, left.bars, now) {
      links.is_note_at(left.bars, now)
        and lasting.manner_at(left.bars, now) == lasting.manner_at(score.bars, was)
    }
  } by {
    if links.is_note_at(score.bars, was)
        and survives(score, passages, player, was)
        and is_same_spot(score.bars, was, left.bars, now) {
      prove left.keeps(was)
      prove now == left.moved(was)
      a_note_is_played_as_it_was(score, left, was)  // This is the claim, but by position.
    }
  }

  var repairs = List<Repair>()
  ties = repaired_ties(score, left, edit repairs)
  slurs = repaired_slurs(score, left, edit repairs)
  Outcome { score: Score(score.header, take left.bars, ties, slurs), repairs }
}

spec fn survives(score: Score, passages: [Passage], player: Size?, spot: Spot) -> Bool {
  score.bars.get(spot.bar) is some(bar)
    and (not is_cut(passages, bar.number) or (player is some(one) and one != spot.player))
}

fn has_bar(score: Score, number: BarNumber) -> Bool { score.bars.any(bar => bar.number == number) }

proof fn a_whole_tie_still_fits(score: Score, left: Survivors, tie: Tie) {
  require left.are_from(score) and left.are_played_as_in(score)
  require tie.fits(score.bars) and left.keeps(tie.start.spot) and left.keeps(tie.end.spot)
  claim Tie { start: left.moved_head(tie.start), end: left.moved_head(tie.end) }.fits(left.bars)

  a_note_is_played_as_it_was(score, left, tie.start.spot)
  a_note_is_played_as_it_was(score, left, tie.end.spot)
  prove left.moved(tie.end.spot) == left.moved(tie.start.spot).next(left.bars)
}

// These say what a head of the new score did in the old one.
spec fn began_tie(left: Survivors, score: Score, head: Head) -> Bool {
  require left.kept_before.size == score.bars.size + 1 and left.silenced.size == score.bars.size

  any tie in score.ties {
    left.keeps(tie.start.spot) and head == left.moved_head(tie.start)
  }
}

spec fn ended_tie(left: Survivors, score: Score, head: Head) -> Bool {
  require left.kept_before.size == score.bars.size + 1 and left.silenced.size == score.bars.size

  any tie in score.ties {
    left.keeps(tie.end.spot) and head == left.moved_head(tie.end)
  }
}

// Counts those of `ties` that ended on a head of the new score, and whose starts are left too.
spec fn whole_ties_into(left: Survivors, score: Score, ties: [Tie], head: Head) -> Int {
  ties.count(tie => {
    is_same_head(score.bars, tie.end, left.bars, head)
      and tie.start.spot.bar + 1 < left.kept_before.size
      and tie.start.spot.bar < left.silenced.size
      and left.keeps(tie.start.spot)
  })
}

// A note that was tied into the cut is tied to the note after the cut, if that one was tied out of
// it and has the same pitch. Each tie out of the cut is joined to at most one. Any other tie that
// has lost an end is dropped. A silenced player has no note in the next bar, so nothing is joined.
fn repaired_ties(score: Score, left: Survivors, edit repairs: List<Repair>) -> List<Tie> {
  proved require left.are_from(score) and left.are_played_as_in(score)
  claim every tie in result { tie.fits(left.bars) }
  claim every tie in score.ties {
    if left.keeps(tie.start.spot) and left.keeps(tie.end.spot) {
      result.has(Tie { start: left.moved_head(tie.start), end: left.moved_head(tie.end) })
    }
  }

  claim every tie in result {
    began_tie(left, score, tie.start) and ended_tie(left, score, tie.end)
  }

  claim every head: Head {
    result.count(tie => tie.end == head) <= ties_into(score.bars, score.ties, left.bars, head)
  }

  claim every head: Head {
    if left.spares(head.spot.player) {
      result.any(tie => tie.start == head) == score.ties.any(tie => tie.start == head)
    }
  }

  // How many ties out of the cut are still waiting at each head. A unison can have several.
  var loose_ends = Map<Head, Int>()
  for at, tie in score.ties {
    invariant every head: Head {
      (loose_ends.get(head) else 0) + whole_ties_into(left, score, score.ties[..at], head)
        <= ties_into(score.bars, score.ties[..at], left.bars, head)
    }

    invariant every head: Head {
      if (loose_ends.get(head) else 0) > 0 { ended_tie(left, score, head) }
    }

    if not left.keeps(tie.start.spot) and left.keeps(tie.end.spot) {
      loose_ends.increment(left.moved_head(tie.end))
    }
  }

  var ties = List<Tie>()
  for at, tie in score.ties {
    invariant every each in ties {
      began_tie(left, score, each.start) and ended_tie(left, score, each.end)
    }

    invariant every head: Head {
      if (loose_ends.get(head) else 0) > 0 { ended_tie(left, score, head) }
    }

    invariant every head: Head { (loose_ends.get(head) else 0) >= 0 }
    invariant every head: Head {
      ties.count(each => each.end == head)
          + (loose_ends.get(head) else 0)
          + whole_ties_into(left, score, score.ties[at..], head)
        <= ties_into(score.bars, score.ties, left.bars, head)
    }

    if not left.keeps(tie.start.spot) { continue }
    start = left.moved_head(tie.start)
    if left.keeps(tie.end.spot) {
      proof a_whole_tie_still_fits(score, left, tie)
      ties.push(Tie { start, end: left.moved_head(tie.end) })
    } else if links.tie_from(left.bars, start, end => (loose_ends.get(end) else 0) > 0)
        is some(joined) {
      ties.push(joined)
      loose_ends[joined.end] -= 1
      repairs.push(Repair { spot: start.spot, mend: :tie_joined })
    } else {
      repairs.push(Repair { spot: start.spot, mend: :tie_out_dropped })
    }
  }

  for end, count in loose_ends {
    repairs.grow_by(count, Repair { spot: end.spot, mend: :tie_in_dropped })
  }

  ties
}

// A slur goes on covering those of its notes that survive, if there are at least two.
fn repaired_slurs(score: Score, left: Survivors, edit repairs: List<Repair>) -> List<Slur> {
  proved require left.are_from(score)
  claim every slur in result { slur.fits(left.bars) }
  claim every slur in score.slurs {
    if left.keeps(slur.start) and left.keeps(slur.end) {
      result.has(Slur { start: left.moved(slur.start), end: left.moved(slur.end) })
    }
  }

  claim every spot: Spot {
    if left.spares(spot.player) {
      result.count(slur => slur.start == spot) == score.slurs.count(slur => slur.start == spot)
        and result.count(slur => slur.end == spot) == score.slurs.count(slur => slur.end == spot)
    }
  }

  var slurs = List<Slur>()
  for at, slur in score.slurs {
    invariant every spot: Spot {
      if left.spares(spot.player) {
        slurs.count(each => each.start == spot)
            == score.slurs[..at].count(each => each.start == spot)
          and slurs.count(each => each.end == spot)
            == score.slurs[..at].count(each => each.end == spot)
      }
    }

    if left.keeps(slur.start) and left.keeps(slur.end) {
      slurs.push(Slur { start: left.moved(slur.start), end: left.moved(slur.end) })
      continue
    }

    notes = surviving_notes(slur, left)
    start = notes.first() else continue
    end = notes[notes.size - 1]
    if start.is_before(end) {
      slurs.push(Slur { start, end })
      repairs.push(Repair {
        spot: if left.keeps(slur.start) { end } else { start },
        mend: :slur_shortened,
      })
    } else {
      repairs.push(Repair { spot: start, mend: :slur_dropped })
    }
  }

  slurs
}

// Returns where the notes under an old slur are in the new score, in order.
fn surviving_notes(slur: Slur, left: Survivors) -> List<Spot> {
  claim every spot in result {
    links.is_note_at(left.bars, spot)
      and spot.player == slur.start.player
      and spot.voice == slur.start.voice
  }

  start = left.moved(slur.start)
  end = left.moved(slur.end)
  var notes = List<Spot>()
  for bar in start.bar..left.kept_before[slur.end.bar + 1] {
    voice = left.bars[bar].staves[start.player].voices.get(start.voice) else continue
    for event in 0..voice.size {
      spot = Spot { ..start, bar, event }
      is_outside = (left.keeps(slur.start) and spot.is_before(start))
        or (left.keeps(slur.end) and end.is_before(spot))
      if not is_outside and not voice[event].is_rest() { notes.push(spot) }
    }
  }

  notes
}
