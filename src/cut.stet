// Takes bars out of a score, or one player out of some bars. It restates the markings that went
// with them, and repairs the ties and slurs that led into or out of them.
import ./bar { Bar, BarNumber, parse_bar_number }
import ./in_force { InForce, are_after, follow_all }
import ./lasting
import ./links { Head, Slur, Spot, Tie }
import ./restate { can_go_on, end_alike, restated_bar }
import ./score { Score }
import ./untouched { are_same_for, is_same_for }

// The bars with these numbers and all those between.
pub data Passage { first: BarNumber, last: BarNumber } where first <= last

pub Passage is Shown, FromText {
  misfit = "must be a bar number, or a range such as 17-32"

  fn text(self) -> Text { "{@first}-{@last}" }

  fn read(text: Str) -> Passage? {
    (start, end) = text.cut('-')
    first = try parse_bar_number(start)
    last = try parse_bar_number(end else start)
    if first <= last { Passage { first, last } } else { none }
  }
}

pub type CutError = no_such_bar(BarNumber) | nothing_left

pub table Mend    | text: Str {
  tie_joined      | "tie is joined across the cut"
  tie_out_dropped | "tie into the cut is dropped"
  tie_in_dropped  | "tie out of the cut is dropped, so the note starts afresh"
  slur_shortened  | "slur is shortened"
  slur_dropped    | "slur is dropped, since only one of its notes is left"
}

// `spot` is a note of the new score.
pub data Repair { spot: Spot, mend: Mend }
pub data Outcome { score: Score, repairs: List<Repair> }

pub fn is_cut(passages: [Passage], number: BarNumber) -> Bool {
  passages.any(passage => passage.first <= number <= passage.last)
}

// If there's a `player`, the bars stay, and only that player's voices in them go.
pub fn cut(score: Score, passages: [Passage], player: Size? = none) -> Outcome {
  require if player is some(one) { one < score.header.players.size }

  // Just the named bars go, and nothing about the others changes, except that notes gain markings.
  claim if succeeds and player is none {
    result.score.header == score.header
      and only_add_to(result.score.bars, score.bars.filter(bar => {
        passages.all(passage => bar.number < passage.first or bar.number > passage.last)
      }))
  }

  // A player has nothing in the named bars, and keeps every note in the others. Every bar stays.
  claim if succeeds and player is not none {
    result.score.header == score.header
      and result.score.bars.size == score.bars.size
      and every at, bar in score.bars {
        if passages.any(passage => passage.first <= bar.number <= passage.last) {
          result.score.bars[at].is_left_of(bar, player)
        } else {
          result.score.bars[at].only_adds_to(bar)
        }
      }
  }

  // Nobody else gains or loses anything.
  claim if succeeds and player is some(one) {
    every other: Size {
      if other != one { is_same_for(result.score, score, other) }
    }
  }

  // Every note that's left has the dynamic, hairpin, and pizz or arco that it had.
  claim if succeeds {
    every was: Spot, now: Spot {
      if links.is_note_at(score.bars, was)
          and survives(score, passages, player, was)
          and is_same_spot(score.bars, was, result.score.bars, now) {
        links.is_note_at(result.score.bars, now)
          and lasting.manner_at(result.score.bars, now) == lasting.manner_at(score.bars, was)
      }
    }
  }

  // A cut is only refused if it names a bar that isn't there, or would leave none.
  claim succeeds
    == (passages.all(passage => has_bar(score, passage.first) and has_bar(score, passage.last))
      and (player is not none or score.bars.any(bar => not is_cut(passages, bar.number))))

  // A tie or a slur that keeps both of its ends is never lost.
  claim if succeeds {
    every tie in score.ties {
      if survives(score, passages, player, tie.start.spot)
          and survives(score, passages, player, tie.end.spot) {
        any kept in result.score.ties {
          is_same_head(score.bars, tie.start, result.score.bars, kept.start)
            and is_same_head(score.bars, tie.end, result.score.bars, kept.end)
        }
      }
    }
  }

  claim if succeeds {
    every slur in score.slurs {
      if survives(score, passages, player, slur.start)
          and survives(score, passages, player, slur.end) {
        any kept in result.score.slurs {
          is_same_spot(score.bars, slur.start, result.score.bars, kept.start)
            and is_same_spot(score.bars, slur.end, result.score.bars, kept.end)
        }
      }
    }
  }

  // No tie is invented, so a note that was released is still released, and one that was struck is
  // still struck.
  claim if succeeds {
    every kept in result.score.ties {
      (any tie in score.ties {
        is_same_head(score.bars, tie.start, result.score.bars, kept.start)
      })
        and any tie in score.ties {
          is_same_head(score.bars, tie.end, result.score.bars, kept.end)
        }
    }
  }

  // Nor does a note gain a tie, so no more of a unison's notes are held than before.
  claim if succeeds {
    every kept in result.score.ties {
      result.score.ties.count(tie => tie.end == kept.end)
        <= ties_into(score.bars, score.ties, result.score.bars, kept.end)
    }
  }

  for passage in passages {
    if not has_bar(score, passage.first) { fail CutError.no_such_bar(passage.first) }
    if not has_bar(score, passage.last) { fail CutError.no_such_bar(passage.last) }
  }

  left = survivors(score, passages, player)
  if left.bars.is_empty() { fail CutError.nothing_left }

  prove every was: Spot, now: Spot {
    if links.is_note_at(score.bars, was)
        and survives(score, passages, player, was)
        and is_same_spot(score.bars, was, left.bars, now) {
      links.is_note_at(left.bars, now)
        and lasting.manner_at(left.bars, now) == lasting.manner_at(score.bars, was)
    }
  } by {
    if links.is_note_at(score.bars, was)
        and survives(score, passages, player, was)
        and is_same_spot(score.bars, was, left.bars, now) {
      prove left.keeps(was)
      prove now == left.moved(was)
      a_note_is_played_as_it_was(score, left, was)  // This is the claim, but by position.
    }
  }

  var repairs = List<Repair>()
  ties = repaired_ties(score, left, edit repairs)
  slurs = repaired_slurs(score, left, edit repairs)
  Outcome { score: Score(score.header, take left.bars, ties, slurs), repairs }
}

spec fn only_add_to(now: [Bar], was: [Bar]) -> Bool {
  now.size == was.size and every at, bar in now { bar.only_adds_to(was[at]) }
}

spec fn survives(score: Score, passages: [Passage], player: Size?, spot: Spot) -> Bool {
  score.bars.get(spot.bar) is some(bar)
    and (not is_cut(passages, bar.number) or (player is some(one) and one != spot.player))
}

// A cut changes a bar's position, so this goes by its number.
spec fn is_same_spot(old_bars: [Bar], was: Spot, new_bars: [Bar], now: Spot) -> Bool {
  was.bar < old_bars.size
    and now.bar < new_bars.size
    and old_bars[was.bar].number == new_bars[now.bar].number
    and now == Spot { ..was, bar: now.bar }
}

spec fn is_same_head(old_bars: [Bar], was: Head, new_bars: [Bar], now: Head) -> Bool {
  is_same_spot(old_bars, was.spot, new_bars, now.spot) and was.pitch == now.pitch
}

// Counts those of the old score's `ties` that end on a head of the new one.
spec fn ties_into(old_bars: [Bar], ties: [Tie], new_bars: [Bar], now: Head) -> Int {
  ties.count(tie => is_same_head(old_bars, tie.end, new_bars, now))
}

fn has_bar(score: Score, number: BarNumber) -> Bool { score.bars.any(bar => bar.number == number) }

// `kept_before[at]` is how many of the first `at` old bars survive. That's the new position of old
// bar `at`, or of the next survivor if that one is cut. `silenced[at]` is the player, if any, whose
// voices that bar has lost.
type Survivors { bars: List<Bar>, kept_before: List<Size>, silenced: List<Size?> }

fn Survivors.keeps(self, spot: Spot) -> Bool {
  @kept_before[spot.bar] < @kept_before[spot.bar + 1] and @silenced[spot.bar] != spot.player
}

// No note of this player's is lost or moved.
spec fn Survivors.spares(self, player: Size) -> Bool {
  (every at, count in @kept_before { count == at }) and every each in @silenced { each != player }
}

fn Survivors.moved(self, spot: Spot) -> Spot { Spot { ..spot, bar: @kept_before[spot.bar] } }

fn Survivors.moved_head(self, head: Head) -> Head { Head { ..head, spot: @moved(head.spot) } }

// What Survivors' comment says, for proofs.
spec fn Survivors.are_from(self, score: Score) -> Bool {
  count = score.bars.size
  @kept_before.size == count + 1
    and @silenced.size == count
    and @kept_before[count] == @bars.size
    and (every late in 0..count + 1 {
      every early in 0..late { @kept_before[early] <= @kept_before[late] }
    })
    and every at in 0..count {
      if @kept_before[at] < @kept_before[at + 1] {
        @kept_before[at + 1] == @kept_before[at] + 1
          and @kept_before[at] < @bars.size
          and @bars[@kept_before[at]].is_left_of(score.bars[at], @silenced[at])
      }
    }
}

spec fn Survivors.are_played_as_in(self, score: Score) -> Bool {
  require @kept_before.size == score.bars.size + 1 and @silenced.size == score.bars.size

  every at in 0..score.bars.size {
    if @kept_before[at] < @kept_before[at + 1] {
      @kept_before[at] < @bars.size
        and end_alike(@bars[..@kept_before[at] + 1], score.bars[..at + 1], @silenced[at])
    }
  }
}

proof fn a_note_is_played_as_it_was(score: Score, left: Survivors, spot: Spot) {
  require left.are_from(score) and left.are_played_as_in(score)
  require links.is_note_at(score.bars, spot) and left.keeps(spot)
  claim links.is_note_at(left.bars, left.moved(spot))
  claim lasting.manner_at(left.bars, left.moved(spot)) == lasting.manner_at(score.bars, spot)

  now = left.moved(spot)
  prove end_alike(left.bars[..now.bar + 1], score.bars[..spot.bar + 1], left.silenced[spot.bar])
}

proof fn a_whole_tie_still_fits(score: Score, left: Survivors, tie: Tie) {
  require left.are_from(score) and left.are_played_as_in(score)
  require tie.fits(score.bars) and left.keeps(tie.start.spot) and left.keeps(tie.end.spot)
  claim Tie { start: left.moved_head(tie.start), end: left.moved_head(tie.end) }.fits(left.bars)

  a_note_is_played_as_it_was(score, left, tie.start.spot)
  a_note_is_played_as_it_was(score, left, tie.end.spot)
  prove left.moved(tie.end.spot) == left.moved(tie.start.spot).next(left.bars)
}

// These say what a head of the new score did in the old one.
spec fn Survivors.began_tie(self, score: Score, head: Head) -> Bool {
  require @kept_before.size == score.bars.size + 1 and @silenced.size == score.bars.size

  any tie in score.ties { @keeps(tie.start.spot) and head == @moved_head(tie.start) }
}

spec fn Survivors.ended_tie(self, score: Score, head: Head) -> Bool {
  require @kept_before.size == score.bars.size + 1 and @silenced.size == score.bars.size

  any tie in score.ties { @keeps(tie.end.spot) and head == @moved_head(tie.end) }
}

// Counts those of `ties` that ended on a head of the new score, and whose starts are left too.
spec fn Survivors.whole_ties_into(self, score: Score, ties: [Tie], head: Head) -> Int {
  ties.count(tie => {
    is_same_head(score.bars, tie.end, @bars, head)
      and tie.start.spot.bar + 1 < @kept_before.size
      and tie.start.spot.bar < @silenced.size
      and @keeps(tie.start.spot)
  })
}

fn survivors(score: Score, passages: [Passage], player: Size?) -> Survivors {
  require if player is some(one) { one < score.header.players.size }
  claim result.are_from(score) and result.are_played_as_in(score)
  claim every at, bar in score.bars {
    (result.kept_before[at] < result.kept_before[at + 1])
        == (player is not none or not is_cut(passages, bar.number))
      and result.silenced[at] == if is_cut(passages, bar.number) { player } else { none }
  }

  claim if player is none {
    only_add_to(result.bars, score.bars.filter(bar => not is_cut(passages, bar.number)))
  }

  claim if player is not none {
    every at, count in result.kept_before { count == at }
  }

  claim if player is some(one) {
    every other: Size {
      if other != one {
        result.spares(other) and are_same_for(result.bars, score.bars, other)
      }
    }
  }

  claim every bar in result.bars { score.header.matches(bar) }
  claim every at in 1..result.bars.size { result.bars[at - 1].number < result.bars[at].number }

  silenced = score.bars.map(bar => if is_cut(passages, bar.number) { player } else { none })
  var bars = List<Bar>(), kept_before: List<Size> = [0]
  var was = List.filled(score.header.players.size, InForce()), now = copy was
  for at, bar in score.bars {
    invariant are_after(was, score.bars[..at]) and are_after(now, bars)
    invariant every each in bars { score.header.matches(each) }

    // Whatever has been lost so far, markings on later notes can make up for it.
    invariant can_go_on(bars, score.bars[..at])
    invariant kept_before.size == at + 1 and kept_before[at] == bars.size and bars.size <= at
    invariant every late in 0..at + 1 {
      every early in 0..late { kept_before[early] <= kept_before[late] }
    }

    invariant every done in 0..at {
      kept_before[done + 1]
        == kept_before[done]
          + if player is none and is_cut(passages, score.bars[done].number) { 0 } else { 1 }
    }

    invariant every done in 0..at {
      if kept_before[done] < kept_before[done + 1] {
        kept_before[done] < bars.size
          and bars[kept_before[done]].is_left_of(score.bars[done], silenced[done])
          and end_alike(bars[..kept_before[done] + 1], score.bars[..done + 1], silenced[done])
      }
    }

    invariant if player is none {
      only_add_to(bars, score.bars[..at].filter(each => not is_cut(passages, each.number)))
    }

    invariant if player is not none {
      every done, count in kept_before { count == done }
    }

    invariant if player is some(one) {
      every other: Size {
        if other != one { are_same_for(bars, score.bars[..at], other) }
      }
    }

    invariant if bars.size > 0 {
      at > 0 and bars[bars.size - 1].number <= score.bars[at - 1].number
    }

    prove every other, each in now {
      if player is some(one) and other != one { each.agrees_with(was[other]) }
    } by {
      if player is some(one) and other != one {
        untouched.same_markings_in_force(bars, score.bars[..at], other)
      }
    }

    if not is_cut(passages, bar.number) {
      kept = restated_bar(bar, was, now)
      proof restate.a_restated_bar_is_alike(bars, kept, now, score.bars[..at], bar, was)
      follow_all(edit now, kept, proof_only(bars))
      bars.push(kept)
    } else if player is some(one) {
      thinned = bar.without(one)
      kept = restated_bar(thinned, was, now)
      proof restate.a_restated_bar_is_alike(bars, kept, now, score.bars[..at], thinned, was)
      proof restate.a_silence_can_be_made_up_for(bars + [kept], score.bars[..at], thinned, bar, one)
      follow_all(edit now, kept, proof_only(bars))
      bars.push(kept)
    } else {
      proof restate.a_cut_bar_can_be_made_up_for(bars, score.bars[..at], bar)
    }

    follow_all(edit was, bar, proof_only(score.bars[..at]))
    prove score.bars[..at + 1] == score.bars[..at] + [bar]
    kept_before.push(bars.size)
  }

  Survivors { bars, kept_before, silenced }
}

// A note that was tied into the cut is tied to the note after the cut, if that one was tied out of
// it and has the same pitch. Each tie out of the cut is joined to at most one. Any other tie that
// has lost an end is dropped. A silenced player has no note in the next bar, so nothing is joined.
fn repaired_ties(score: Score, left: Survivors, edit repairs: List<Repair>) -> List<Tie> {
  proved require left.are_from(score) and left.are_played_as_in(score)
  claim every tie in result { tie.fits(left.bars) }
  claim every tie in score.ties {
    if left.keeps(tie.start.spot) and left.keeps(tie.end.spot) {
      result.has(Tie { start: left.moved_head(tie.start), end: left.moved_head(tie.end) })
    }
  }

  claim every tie in result {
    left.began_tie(score, tie.start) and left.ended_tie(score, tie.end)
  }

  claim every head: Head {
    result.count(tie => tie.end == head) <= ties_into(score.bars, score.ties, left.bars, head)
  }

  claim every head: Head {
    if left.spares(head.spot.player) {
      result.any(tie => tie.start == head) == score.ties.any(tie => tie.start == head)
    }
  }

  // How many ties out of the cut are still waiting at each head. A unison can have several.
  var loose_ends = Map<Head, Int>()
  for at, tie in score.ties {
    invariant every head: Head {
      (loose_ends.get(head) else 0) + left.whole_ties_into(score, score.ties[..at], head)
        <= ties_into(score.bars, score.ties[..at], left.bars, head)
    }

    invariant every head: Head {
      if (loose_ends.get(head) else 0) > 0 { left.ended_tie(score, head) }
    }

    if not left.keeps(tie.start.spot) and left.keeps(tie.end.spot) {
      loose_ends.increment(left.moved_head(tie.end))
    }
  }

  var ties = List<Tie>()
  for at, tie in score.ties {
    invariant every each in ties {
      left.began_tie(score, each.start) and left.ended_tie(score, each.end)
    }

    invariant every head: Head {
      if (loose_ends.get(head) else 0) > 0 { left.ended_tie(score, head) }
    }

    invariant every head: Head { (loose_ends.get(head) else 0) >= 0 }
    invariant every head: Head {
      ties.count(each => each.end == head)
          + (loose_ends.get(head) else 0)
          + left.whole_ties_into(score, score.ties[at..], head)
        <= ties_into(score.bars, score.ties, left.bars, head)
    }

    if not left.keeps(tie.start.spot) { continue }
    start = left.moved_head(tie.start)
    if left.keeps(tie.end.spot) {
      proof a_whole_tie_still_fits(score, left, tie)
      ties.push(Tie { start, end: left.moved_head(tie.end) })
    } else if links.tie_from(left.bars, start, end => (loose_ends.get(end) else 0) > 0)
        is some(joined) {
      ties.push(joined)
      loose_ends[joined.end] -= 1
      repairs.push(Repair { spot: start.spot, mend: :tie_joined })
    } else {
      repairs.push(Repair { spot: start.spot, mend: :tie_out_dropped })
    }
  }

  for end, count in loose_ends {
    repairs.grow_by(count, Repair { spot: end.spot, mend: :tie_in_dropped })
  }

  ties
}

// A slur goes on covering those of its notes that survive, if there are at least two.
fn repaired_slurs(score: Score, left: Survivors, edit repairs: List<Repair>) -> List<Slur> {
  proved require left.are_from(score)
  claim every slur in result { slur.fits(left.bars) }
  claim every slur in score.slurs {
    if left.keeps(slur.start) and left.keeps(slur.end) {
      result.has(Slur { start: left.moved(slur.start), end: left.moved(slur.end) })
    }
  }

  claim every spot: Spot {
    if left.spares(spot.player) {
      result.count(slur => slur.start == spot) == score.slurs.count(slur => slur.start == spot)
        and result.count(slur => slur.end == spot) == score.slurs.count(slur => slur.end == spot)
    }
  }

  var slurs = List<Slur>()
  for at, slur in score.slurs {
    invariant every spot: Spot {
      if left.spares(spot.player) {
        slurs.count(each => each.start == spot)
            == score.slurs[..at].count(each => each.start == spot)
          and slurs.count(each => each.end == spot)
            == score.slurs[..at].count(each => each.end == spot)
      }
    }

    if left.keeps(slur.start) and left.keeps(slur.end) {
      slurs.push(Slur { start: left.moved(slur.start), end: left.moved(slur.end) })
      continue
    }

    notes = surviving_notes(slur, left)
    start = notes.first() else continue
    end = notes[notes.size - 1]
    if start.is_before(end) {
      slurs.push(Slur { start, end })
      repairs.push(Repair {
        spot: if left.keeps(slur.start) { end } else { start },
        mend: :slur_shortened,
      })
    } else {
      repairs.push(Repair { spot: start, mend: :slur_dropped })
    }
  }

  slurs
}

// Returns where the notes under an old slur are in the new score, in order.
fn surviving_notes(slur: Slur, left: Survivors) -> List<Spot> {
  claim every spot in result {
    links.is_note_at(left.bars, spot)
      and spot.player == slur.start.player
      and spot.voice == slur.start.voice
  }

  start = left.moved(slur.start)
  end = left.moved(slur.end)
  var notes = List<Spot>()
  for bar in start.bar..left.kept_before[slur.end.bar + 1] {
    voice = left.bars[bar].staves[start.player].voices.get(start.voice) else continue
    for event in 0..voice.size {
      spot = Spot { ..start, bar, event }
      is_outside = (left.keeps(slur.start) and spot.is_before(start))
        or (left.keeps(slur.end) and end.is_before(spot))
      if not is_outside and not voice[event].is_rest() { notes.push(spot) }
    }
  }

  notes
}
