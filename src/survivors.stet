// Picks the bars that survive a cut, with their markings restated, and says where each one went.
import ./bar { Bar, only_add_to }
import ./in_force { InForce, are_after, follow_all }
import ./lasting
import ./links { Head, Spot }
import ./restate { can_go_on, end_alike, restated_bar }
import ./score { Score }
import ./selection { Selection }
import ./untouched { are_same_for }

// `kept_before[at]` is how many of the first `at` old bars survive. That's the new position of old
// bar `at`, or of the next survivor if that one is cut. `silenced[at]` is the player, if any, whose
// voices that bar has lost. `old_positions` leads the other way, from each of `bars` to its old
// one.
pub data Survivors {
  bars: List<Bar>,
  old_positions: List<Size>,
  kept_before: List<Size>,
  silenced: List<Size?>,
}

pub fn Survivors.keeps(self, spot: Spot) -> Bool {
  @kept_before[spot.bar] < @kept_before[spot.bar + 1] and @silenced[spot.bar] != spot.player
}

pub fn Survivors.moved(self, spot: Spot) -> Spot { Spot { ..spot, bar: @kept_before[spot.bar] } }

pub fn Survivors.moved_head(self, head: Head) -> Head { Head { ..head, spot: @moved(head.spot) } }

pub fn survivors_of(score: Score, selection: Selection) -> Survivors {
  require if selection.player is some(one) { one < score.header.players.size }
  claim result.are_from(score) and result.are_played_as_in(score)
  claim every at, bar in score.bars {
    (result.kept_before[at] < result.kept_before[at + 1]) == (not selection.takes_bar(bar.number))
      and result.silenced[at] == selection.silenced_in(bar.number)
  }

  claim if selection.player is none {
    only_add_to(result.bars, score.bars.filter(bar => not selection.names(bar.number)))
  }

  claim if selection.player is not none {
    every at, count in result.kept_before { count == at }
  }

  claim if selection.player is some(one) {
    every other: Size {
      if other != one {
        result.spares(other) and are_same_for(result.bars, score.bars, other)
      }
    }
  }

  claim every bar in result.bars { score.header.matches(bar) }
  claim every at in 1..result.bars.size { result.bars[at - 1].number < result.bars[at].number }

  silenced = score.bars.map(bar => selection.silenced_in(bar.number))
  var bars = List<Bar>(), old_positions = List<Size>(), kept_before: List<Size> = [0]
  var was = List.filled(score.header.players.size, InForce()), now = copy was
  for at, bar in score.bars {
    invariant are_after(was, score.bars[..at]) and are_after(now, bars)
    invariant every each in bars { score.header.matches(each) }

    // Whatever has been lost so far, markings on later notes can make up for it.
    invariant can_go_on(bars, score.bars[..at])
    invariant kept_before.size == at + 1 and kept_before[at] == bars.size and bars.size <= at

    invariant every done in 0..at {
      kept_before[done + 1]
        == kept_before[done] + if selection.takes_bar(score.bars[done].number) { 0 } else { 1 }
    }

    invariant every done in 0..at {
      if kept_before[done] < kept_before[done + 1] {
        kept_before[done] < bars.size
          and bars[kept_before[done]].is_left_of(score.bars[done], silenced[done])
          and end_alike(bars[..kept_before[done] + 1], score.bars[..done + 1], silenced[done])
      }
    }

    invariant if selection.player is none {
      only_add_to(bars, score.bars[..at].filter(each => not selection.names(each.number)))
    }

    invariant if selection.player is not none {
      every done, count in kept_before { count == done }
    }

    invariant if selection.player is some(one) {
      every other: Size {
        if other != one { are_same_for(bars, score.bars[..at], other) }
      }
    }

    invariant if bars.size > 0 {
      at > 0 and bars[bars.size - 1].number <= score.bars[at - 1].number
    }

    prove every other, each in now {
      if selection.player is some(one) and other != one { each.agrees_with(was[other]) }
    } by {
      if selection.player is some(one) and other != one {
        untouched.same_markings_in_force(bars, score.bars[..at], other)
      }
    }

    if selection.takes_bar(bar.number) {
      proof restate.a_cut_bar_can_be_made_up_for(bars, score.bars[..at], bar)
    } else {
      kept = restated_bar(bar, silenced[at], was, now)
      proof restate.a_restated_bar_is_alike(
        bars,
        kept,
        now,
        score.bars[..at],
        bar,
        was,
        silenced[at],
      )
      follow_all(edit now, kept, proof_only(bars))
      bars.push(kept)
      old_positions.push(at)
    }

    follow_all(edit was, bar, proof_only(score.bars[..at]))
    prove score.bars[..at + 1] == score.bars[..at] + [bar]
    kept_before.push(bars.size)
  }

  Survivors { bars, old_positions, kept_before, silenced }
}

// The rest of this file is only for proofs.

// This is what the comment on Survivors says.
pub spec fn Survivors.are_from(self, score: Score) -> Bool {
  count = score.bars.size
  @kept_before.size == count + 1
    and @silenced.size == count
    and @kept_before[count] == @bars.size
    and (every late in 0..count + 1 {
      every early in 0..late { @kept_before[early] <= @kept_before[late] }
    })
    and every at in 0..count {
      if @kept_before[at] < @kept_before[at + 1] {
        @kept_before[at + 1] == @kept_before[at] + 1
          and @kept_before[at] < @bars.size
          and @bars[@kept_before[at]].is_left_of(score.bars[at], @silenced[at])
      }
    }
}

pub spec fn Survivors.are_played_as_in(self, score: Score) -> Bool {
  require @kept_before.size == score.bars.size + 1 and @silenced.size == score.bars.size

  every at in 0..score.bars.size {
    if @kept_before[at] < @kept_before[at + 1] {
      @kept_before[at] < @bars.size
        and end_alike(@bars[..@kept_before[at] + 1], score.bars[..at + 1], @silenced[at])
    }
  }
}

// No note of this player's is lost or moved.
pub spec fn Survivors.spares(self, player: Size) -> Bool {
  (every at, count in @kept_before { count == at }) and every each in @silenced { each != player }
}

pub proof fn a_note_is_played_as_it_was(score: Score, left: Survivors, spot: Spot) {
  require left.are_from(score) and left.are_played_as_in(score)
  require links.is_note_at(score.bars, spot) and left.keeps(spot)
  claim links.is_note_at(left.bars, left.moved(spot))
  claim lasting.manner_at(left.bars, left.moved(spot)) == lasting.manner_at(score.bars, spot)

  now = left.moved(spot)
  prove end_alike(left.bars[..now.bar + 1], score.bars[..spot.bar + 1], left.silenced[spot.bar])
}
