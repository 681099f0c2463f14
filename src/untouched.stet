// A part only depends on the bars' headings and on its own player's music, so it can't be changed
// by cutting somebody else. None of this is built into the program.
import ./bar { Bar }
import ./lasting { after_bars }
import ./links { Head, Spot }
import ./score { Score }

// The two scores can only differ in what other players have.
pub spec fn is_same_for(now: Score, was: Score, player: Size) -> Bool {
  now.header == was.header
    and are_same_for(now.bars, was.bars, player)
    and (every head: Head {
      if head.spot.player == player {
        now.ties.any(tie => tie.start == head) == was.ties.any(tie => tie.start == head)
      }
    })
    and every spot: Spot {
      if spot.player == player {
        now.slurs.count(slur => slur.start == spot) == was.slurs.count(slur => slur.start == spot)
          and now.slurs.count(slur => slur.end == spot) == was.slurs.count(slur => slur.end == spot)
      }
    }
}

pub spec fn are_same_for(now: [Bar], was: [Bar], player: Size) -> Bool {
  now.size == was.size and every at, bar in now {
    bar.number == was[at].number
      and bar.mark == was[at].mark
      and bar.cue == was[at].cue
      and bar.signature == was[at].signature
      and bar.staves.get(player) == was[at].staves.get(player)
  }
}

pub proof fn same_markings_in_force(now: [Bar], was: [Bar], player: Size) {
  require are_same_for(now, was, player)
  decreases now.size
  claim every voice: Size, instrument: Size {
    after_bars(now, player, voice, instrument) == after_bars(was, player, voice, instrument)
  }

  if now.size > 0 {
    same_markings_in_force(now[..now.size - 1], was[..was.size - 1], player)
  }
}
