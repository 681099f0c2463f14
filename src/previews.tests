// Generated cuts, and a model of what they do to a draft.
import random
import ./cut { Passage }
import ./drafts { Draft, DraftBar, NoteHead, Recipe }

// Returns up to four, in any order. They may overlap, or span a gap in the bar numbers.
pub fn random_passages(draft: Draft, seed: u64) -> List<Passage> {
  var rng = random.stream(seed, -draft.bars.size), passages = List<Passage>()
  for _ in 0..=rng.below(4) {
    first = rng.below(draft.bars.size)
    last = min(first + [0, 0, 0, 1, 2, 5][rng.below(6)], draft.bars.size - 1)
    passages.push(Passage { first: draft.bars[first].number, last: draft.bars[last].number })
  }

  passages
}

fn survives(number: u32, passages: [Passage]) -> Bool {
  passages.all(passage => number < passage.first or passage.last < number)
}

// Returns the heads of a voice that are tied over the line at the end of the bar.
pub fn tied_over(bar: DraftBar, player: Int, voice: Int) -> List<NoteHead> {
  notes = bar.staves[player].voices.get(voice) else return []
  notes[notes.size - 1].heads.filter(head => head.is_tied)
}

// A draft's slurs need no repair, since each note says which ones it's under.
pub fn model_cut(draft: Draft, passages: [Passage]) -> Draft {
  var bars = List<DraftBar>()
  for at, bar in draft.bars {
    if not survives(bar.number, passages) { continue }
    skipped = draft.bars[at + 1..].find_where(later => survives(later.number, passages))
    var kept = bar
    for player, edit staff in kept.staves {
      for voice, edit notes in staff.voices {
        for edit head in notes[notes.size - 1].heads {
          sound = head.tone.sound()
          head.is_tied = head.is_tied
            and skipped is some(count)
            and draft.bars[at + count + 1].staves[player].instrument
              == bar.staves[player].instrument
            and tied_over(draft.bars[at + count], player, voice)
              .any(out => out.tone.sound() == sound)
        }
      }
    }

    bars.push(kept)
  }

  Draft { ..draft, bars }
}
