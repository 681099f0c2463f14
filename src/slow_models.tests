// Slow, plain models of what a cut does to a draft and of the warnings that it should get, and the
// generated cuts that they're tried on. They're kept apart from the code that they check, so that
// one slip can't change both.
import random
import ./cut
import ./drafts { Draft, DraftBar, DraftStaff, Recipe, Signs, played_with }
import ./score { Score }
import ./selection { Passage, Selection }

// Returns up to four, in any order. They may overlap, or span a gap in the bar numbers.
pub fn random_passages(draft: Draft, seed: u64) -> List<Passage> {
  var rng = random.stream(seed, -draft.bars.size), passages = List<Passage>()
  for _ in 0..=rng.below(4) {
    first = rng.below(draft.bars.size)
    last = min(first + [0, 0, 0, 1, 2, 5][rng.below(6)], draft.bars.size - 1)
    passages.push(Passage { first: draft.bars[first].number, last: draft.bars[last].number })
  }

  passages
}

fn survives(number: u32, passages: [Passage]) -> Bool {
  passages.all(passage => number < passage.first or passage.last < number)
}

// Returns the sound of each of a voice's heads that's tied over the line at the end of the bar.
pub fn tied_over(bar: DraftBar, player: Int, voice: Int) -> List<Int> {
  notes = bar.staves[player].voices.get(voice) else return []
  notes[notes.size - 1].heads.filter(head => head.is_tied).map(head => head.pitch.sound())
}

// Returns false if there's none.
pub fn remove_one(edit sounds: List<Int>, sound: Int) -> Bool {
  _ = sounds.remove(sounds.find(sound) else return false)
  true
}

// A draft's slurs need no repair, since each note says which ones it's under.
pub fn model_cut(draft: Draft, passages: [Passage]) -> Draft {
  var bars = List<DraftBar>()
  for at, bar in draft.bars {
    if not survives(bar.number, passages) { continue }
    skipped = draft.bars[at + 1..].find_where(later => survives(later.number, passages))
    var kept = bar
    for player, edit staff in kept.staves {
      for voice, edit notes in staff.voices {
        var awaited = List<Int>()
        if skipped is some(count)
            and draft.bars[at + count + 1].staves[player].has_same_setup(bar.staves[player])
            and voice < draft.bars[at + count + 1].staves[player].voices.size
            and played_with(draft.bars, at + count + 1, player, voice, 0).technique
              == played_with(draft.bars, at, player, voice, notes.size - 1).technique {
          awaited = tied_over(draft.bars[at + count], player, voice)
        }

        for edit head in notes[notes.size - 1].heads {
          head.is_tied = head.is_tied and remove_one(edit awaited, head.pitch.sound())
        }
      }
    }

    bars.push(kept)
    restate_last_bar(edit bars, draft.bars[..at + 1])
  }

  Draft { ..draft, bars }
}

pub fn model_player_cut(draft: Draft, passages: [Passage], player: Int) -> Draft {
  var bars = List<DraftBar>()
  for at, bar in draft.bars {
    var kept = bar
    if not survives(bar.number, passages) { kept.staves[player].voices.clear() }
    if draft.bars.get(at + 1) is some(next) and not survives(next.number, passages) {
      for edit notes in kept.staves[player].voices {
        for edit head in notes[notes.size - 1].heads { head.is_tied = false }
      }
    }

    bars.push(kept)
    restate_last_bar(edit bars, draft.bars[..at + 1])
  }

  Draft { ..draft, bars }
}

// Tries each set of markings that a note could gain, smallest first, until it's played as it was.
fn restate_last_bar(edit bars: List<DraftBar>, original: [DraftBar]) {
  at = bars.size - 1
  for player, staff in copy bars[at].staves {
    for voice, notes in staff.voices {
      for event, note in notes {
        if note.heads.is_empty() { continue }
        wanted = played_with(original, original.size - 1, player, voice, event)
        for kinds in ["", "d", "h", "t", "dh", "dt", "ht", "dht"] {
          var signs = note.signs
          if kinds.has('d') { signs.dynamic = wanted.dynamic }
          if kinds.has('h') { signs.hairpin = wanted.hairpin }
          if kinds.has('t') { signs.technique = wanted.technique }
          bars[at].staves[player].voices[voice][event].signs = signs
          if played_with(bars, at, player, voice, event) == wanted { break }
        }

        expect played_with(bars, at, player, voice, event) == wanted
      }
    }
  }
}

// The program's score, and the model of it.
pub data Version { draft: Draft, score: Score }

// Returns the score as it was written, and after each of up to two nights' cuts. Then the score as
// it was written loses a player from some bars.
pub fn versions(recipe: Recipe) -> List<Version> {
  first = recipe.draft()
  var found: List<Version> = [Version { draft: first, score: first.score() }]
  for night in 0..2 {
    passages = random_passages(found[night].draft, recipe.seed)
    draft = model_cut(found[night].draft, passages)
    if draft.bars.is_empty() { break }
    found.push(Version { draft, score: cut.cut(found[night].score, Selection { passages }).score })
  }

  passages = random_passages(first, recipe.seed)
  player = recipe.player()
  found.push(Version {
    draft: model_player_cut(first, passages, player),
    score: cut.cut(found[0].score, Selection { passages, player }).score,
  })

  found
}

// One step of a player's time, in the bar at position `bar`.
data Step { bar: Int, is_playing: Bool }

fn timeline(draft: Draft, player: Int) -> List<Step> {
  var steps = List<Step>()
  for at, bar in draft.bars {
    voices = bar.staves[player].voices.map(notes => {
      notes.flat_map(note => List.filled(note.value.steps, not note.heads.is_empty()))
    })

    for step in 0..bar.time.steps {
      steps.push(Step { bar: at, is_playing: voices.any(voice => voice[step]) })
    }
  }

  steps
}

fn DraftStaff.name(self) -> Text {
  @instrument.name + (@mute.map(mute => " with {mute} mute") else "")
}

pub data Warning { last_bar: Int, next_bar: Int, time: Duration, text: Text }

pub fn model_warnings(draft: Draft, player: Int) -> List<Warning> {
  steps = timeline(draft, player)
  var warnings = List<Warning>()
  for at, step in steps {
    if not step.is_playing { continue }
    last = steps[..at].find_last_where(other => other.is_playing) else continue
    micros = steps[last + 1..at].chunks_by(rest => rest.bar).sum(share => {
      (share.size * 60_000_000).ceil_div(draft.bars[share[0].bar].pace.steps_per_minute)
    })

    before = draft.bars[steps[last].bar]
    after = draft.bars[step.bar]
    from = before.staves[player]
    to = after.staves[player]
    is_switch = from.instrument != to.instrument
    var jobs = List<Int>()  // the seconds for each thing that the player has to do
    if is_switch { jobs.push(to.instrument.seconds) }
    if to.mute != (if is_switch { none } else { from.mute }) {
      jobs.push(to.instrument.mute_seconds else panic("{to.instrument.name} takes no mutes"))
    }

    seconds = jobs.max() else continue
    if micros >= seconds * 1_000_000 { continue }
    text = "only {micros / 1_000_000}.{micros / 100_000 % 10}s"
      + " between {from.name()} in bar {before.number} and {to.name()} in bar {after.number},"
      + " which needs {seconds}s"
    warnings.push(Warning {
      last_bar: steps[last].bar,
      next_bar: step.bar,
      time: micros * 1us,
      text,
    })
  }

  warnings
}
