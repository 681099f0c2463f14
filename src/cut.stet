// Takes bars out of a score, or one player out of some bars. It restates the markings that went
// with them, and repairs the ties and slurs that led into or out of them. This file has all that a
// cut guarantees, and survivors.stet and repairs.stet do the work.
import ./bar { BarNumber, only_add_to }
import ./lasting
import ./links { Spot, is_same_head, is_same_spot, ties_into }
import ./repairs { Repair, repaired_slurs, repaired_ties }
import ./score { Score }
import ./selection { Selection }
import ./survivors { Survivors, a_note_is_played_as_it_was, survivors_of }
import ./untouched { is_same_for }

pub type CutError = no_such_bar(BarNumber) | nothing_left

// `old_positions` says where each of the new score's bars was in the old one.
pub data Outcome { score: Score, old_positions: List<Size>, repairs: List<Repair> }

pub fn cut(score: Score, selection: Selection) -> Outcome {
  require if selection.player is some(one) { one < score.header.players.size }

  // Just the named bars go, and nothing about the others changes, except that notes gain markings.
  claim if succeeds and selection.player is none {
    result.score.header == score.header
      and only_add_to(result.score.bars, score.bars.filter(bar => {
        selection.passages.all(passage => bar.number < passage.first or bar.number > passage.last)
      }))
  }

  // A player has nothing in the named bars, and keeps every note in the others. Every bar stays.
  claim if succeeds and selection.player is not none {
    result.score.header == score.header
      and result.score.bars.size == score.bars.size
      and every at, bar in score.bars {
        if selection.passages.any(passage => passage.first <= bar.number <= passage.last) {
          result.score.bars[at].is_left_of(bar, selection.player)
        } else {
          result.score.bars[at].only_adds_to(bar)
        }
      }
  }

  // Nobody else gains or loses anything.
  claim if succeeds and selection.player is some(one) {
    every other: Size {
      if other != one { is_same_for(result.score, score, other) }
    }
  }

  // Every note that's left has the dynamic, hairpin, and pizz or arco that it had.
  claim if succeeds {
    every was: Spot, now: Spot {
      if links.is_note_at(score.bars, was)
          and survives(score, selection, was)
          and is_same_spot(score.bars, was, result.score.bars, now) {
        links.is_note_at(result.score.bars, now)
          and lasting.manner_at(result.score.bars, now) == lasting.manner_at(score.bars, was)
      }
    }
  }

  // A cut is only refused if it names a bar that isn't there, or would leave none.
  spec has_every_bar = selection.passages.all(
    passage => has_bar(score, passage.first) and has_bar(score, passage.last)
  )
  spec leaves_a_bar =
    selection.player is not none or score.bars.any(bar => not selection.names(bar.number))
  claim succeeds == (has_every_bar and leaves_a_bar)

  // A tie or a slur that keeps both of its ends is never lost.
  claim if succeeds {
    every tie in score.ties {
      if survives(score, selection, tie.start.spot) and survives(score, selection, tie.end.spot) {
        any kept in result.score.ties {
          is_same_head(score.bars, tie.start, result.score.bars, kept.start)
            and is_same_head(score.bars, tie.end, result.score.bars, kept.end)
        }
      }
    }
  }

  claim if succeeds {
    every slur in score.slurs {
      if survives(score, selection, slur.start) and survives(score, selection, slur.end) {
        any kept in result.score.slurs {
          is_same_spot(score.bars, slur.start, result.score.bars, kept.start)
            and is_same_spot(score.bars, slur.end, result.score.bars, kept.end)
        }
      }
    }
  }

  // No tie is invented, so a note that was released is still released, and one that was struck is
  // still struck.
  claim if succeeds {
    every kept in result.score.ties {
      (any tie in score.ties {
        is_same_head(score.bars, tie.start, result.score.bars, kept.start)
      })
        and any tie in score.ties {
          is_same_head(score.bars, tie.end, result.score.bars, kept.end)
        }
    }
  }

  // Nor does a note gain a tie, so no more of a unison's notes are held than before.
  claim if succeeds {
    every kept in result.score.ties {
      result.score.ties.count(tie => tie.end == kept.end)
        <= ties_into(score.bars, score.ties, result.score.bars, kept.end)
    }
  }

  for passage in selection.passages {
    if not has_bar(score, passage.first) { fail CutError.no_such_bar(passage.first) }
    if not has_bar(score, passage.last) { fail CutError.no_such_bar(passage.last) }
  }

  left = survivors_of(score, selection)
  if left.bars.is_empty() { fail CutError.nothing_left }

  // The claims find a note by its bar's number, and the code finds it by position.
  prove every was: Spot {
    if survives(score, selection, was) {
      left.keeps(was) and is_same_spot(score.bars, was, left.bars, left.moved(was))
    }
  }

  prove every was: Spot, now: Spot {
    if links.is_note_at(score.bars, was)
        and survives(score, selection, was)
        and is_same_spot(score.bars, was, left.bars, now) {
      links.is_note_at(left.bars, now)
        and lasting.manner_at(left.bars, now) == lasting.manner_at(score.bars, was)
    }
  } by {
    if links.is_note_at(score.bars, was)
        and survives(score, selection, was)
        and is_same_spot(score.bars, was, left.bars, now) {
      prove left.keeps(was)
      prove now == left.moved(was)
      a_note_is_played_as_it_was(score, left, was)  // This is the claim, but by position.
    }
  }

  var repairs = List<Repair>()
  ties = repaired_ties(score, left, edit repairs)
  slurs = repaired_slurs(score, left, edit repairs)
  Survivors { bars, old_positions, .. } = take left
  Outcome { score: Score(score.header, bars, ties, slurs), old_positions, repairs }
}

fn has_bar(score: Score, number: BarNumber) -> Bool { score.bars.any(bar => bar.number == number) }

spec fn survives(score: Score, selection: Selection, spot: Spot) -> Bool {
  score.bars.get(spot.bar) is some(bar)
    and (not selection.names(bar.number) or (selection.player is some(one) and one != spot.player))
}
