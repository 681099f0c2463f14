// Tells the copyist what a cut has changed, besides taking out its bars or its player.
import ./bar { Bar, BarNumber, Staff, Words, cue_text }
import ./cut { Outcome }
import ./links { Spot }
import ./score { Score }
import ./selection { Selection }
import ./writer { signature_changes }

// `outcome` is from cutting `selection` out of `original`.
pub fn cut_report(original: Score, selection: Selection, outcome: Outcome) -> Text {
  // Each note that's cut has a line for its words.
  claim every spot: Spot {
    if words_cut_at(original, selection, spot) is some(words) {
      result.contains(line(original.bars[spot.bar].number, of_words(original, spot, words)))
    }
  }

  var text = "cut "
  if selection.player is some(one) { text.add("{original.header.players[one]} from ") }
  named = original.bars.count(bar => selection.names(bar.number))
  text.add("{named} of {original.bars.size} bars\n")
  entries = entries_for(original, selection, outcome)
  for at, (number, entry) in entries {
    invariant every done in entries[..at] { text.contains(line(done.0, done.1)) }

    text.add("bar {number}: {entry}\n")
  }

  text
}

pub spec fn words_at(score: Score, spot: Spot) -> Words? {
  (try links.event_at(score.bars, spot)).markings.words
}

// The words on the note at `spot`, if it has any and the cut takes it.
spec fn words_cut_at(original: Score, selection: Selection, spot: Spot) -> Words? {
  words = try words_at(original, spot)
  is_cut = selection.names(original.bars[spot.bar].number)
    and (selection.player is none or selection.player == spot.player)
  if is_cut { words } else { none }
}

pub spec fn line(number: BarNumber, entry: [u8]) -> [u8] {
  "bar " + signed_decimal(number) + ": " + entry + "\n"
}

pub spec fn of_words(score: Score, spot: Spot, words: [u8]) -> [u8] {
  require spot.player < score.header.players.size

  "words \"" + words + "\" for " + score.header.players[spot.player] + " are cut"
}

// Returns what there is to say about each bar, in order.
fn entries_for(original: Score, selection: Selection, outcome: Outcome) -> List<(BarNumber, Text)> {
  claim lists_words(result, original, selection, original.bars.size)

  var entries = List<(BarNumber, Text)>()
  for at, bar in original.bars {
    invariant lists_words(entries, original, selection, at)

    if not selection.names(bar.number) { continue }
    for loss in losses(original, selection, at) { entries.push((bar.number, loss)) }
  }

  for at, bar in outcome.score.bars {
    for each in restatements(original, outcome, at) {
      entries.push((bar.number, "restated {each}"))
    }
  }

  for repair in outcome.repairs {
    name = original.header.players[repair.spot.player]
    entries.push((outcome.score.bars[repair.spot.bar].number, "{name}: {repair.mend.text}"))
  }

  // The sort is stable, so each bar has its losses, then what's restated, and then its repairs.
  entries.sort_by(((number, _)) => number)
  entries
}

// The entries have all the words that are cut from the bars before position `end`.
spec fn lists_words(
  entries: [(BarNumber, Text)],
  original: Score,
  selection: Selection,
  end: Int,
) -> Bool {
  every spot: Spot {
    if spot.bar < end and words_cut_at(original, selection, spot) is some(words) {
      any (number, entry) in entries {
        number == original.bars[spot.bar].number and entry == of_words(original, spot, words)
      }
    }
  }
}

// Lists what the cut takes from the bar at position `at`, which is one that it names.
fn losses(original: Score, selection: Selection, at: Size) -> List<Text> {
  claim every spot: Spot {
    if spot.bar == at and words_cut_at(original, selection, spot) is some(words) {
      any loss in result { loss == of_words(original, spot, words) }
    }
  }

  bar = original.bars[at]
  var lost = List<Text>()
  if selection.player is none {
    if bar.mark is some(mark) { lost.push("rehearsal mark {mark} is cut") }
    if bar.cue is some(cue) { lost.push("{cue_text(cue)} is cut") }
  }

  for player, staff in bar.staves {
    invariant every spot: Spot {
      if spot.bar == at
          and spot.player < player
          and words_cut_at(original, selection, spot) is some(words) {
        any loss in lost { loss == of_words(original, spot, words) }
      }
    }

    if selection.player is some(one) and one != player { continue }
    name = original.header.players[player]
    lost += words_on(staff).map(words => "words \"{words}\" for {name} are cut")
  }

  lost
}

// By voice, and then by time.
fn words_on(staff: Staff) -> List<Words> {
  claim every events in staff.voices {
    every event in events {
      if event.markings.words is some(words) { result.has(words) }
    }
  }

  staff.voices.flat_map(events => events.filter_map(event => event.markings.words))
}

// Lists what the new score's bar at position `at` states that it didn't before.
fn restatements(original: Score, outcome: Outcome, at: Size) -> List<Text> {
  was_at = outcome.old_positions[at]
  before = outcome.old_positions.get(at - 1)
  gains = gained_markings(original, original.bars[was_at], outcome.score.bars[at])
  follows_cut = was_at > 0 and before != was_at - 1
  if follows_cut { restated_changes(original, before, was_at) + gains } else { gains }
}

// Lists what the bar at position `after` has to state, now that it follows `before`, and didn't
// have to state when it followed the last bar of the cut.
fn restated_changes(original: Score, before: Size?, after: Size) -> List<Text> {
  bar = original.bars[after]
  last_cut = original.bars[after - 1]
  own = signature_changes(last_cut.signature, bar.signature)
  var restated = signature_changes(before.map(at => original.bars[at].signature), bar.signature)
  restated.retain(change => not own.has(change))
  for player, staff in bar.staves {
    // If the cut opens the score, the player is holding what they used to begin with.
    held = original.bars[before else 0].staves[player].instrument
    if staff.instrument != held and staff.instrument == last_cut.staves[player].instrument {
      name = original.header.players[player]
      restated.push("the switch to {original.instrument(after, player).name} for {name}")
    }
  }

  for player, staff in bar.staves {
    setup = staff.setup()
    if setup.states_mute(before.map(at => original.bars[at].staves[player].setup()))
        and not setup.states_mute(last_cut.staves[player].setup()) {
      restated.push("{setup.mute_text()} for {original.header.players[player]}")
    }
  }

  restated
}

// Has an entry for each note of the bar that gained any, by player, voice and time.
fn gained_markings(original: Score, was: Bar, now: Bar) -> List<Text> {
  var gains = List<Text>()
  for player, staff in now.staves {
    for voice, events in staff.voices {
      for at, event in events {
        gained = event.markings.gained_since(was.staves[player].voices[voice][at].markings)
        if not gained.is_empty() {
          gains.push("{gained.prefix()}for {original.header.players[player]}")
        }
      }
    }
  }

  gains
}
