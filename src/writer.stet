// Writes music in the text notation that the reader takes.
import ./bar { Bar, Signature, Voice, cue_text }
import ./links { Head, Spot }
import ./notation
import ./pitch { ConcertPitch, Pitch }
import ./score { Score }

// A score's ties and slurs, looked up by note. `score` says whose they are, and isn't stored.
pub type LinkIndex {
  pub readonly score: ProofOnly<Score>,
  tie_starts: Set<Head>,
  slur_starts: Map<Spot, Int>,
  slur_ends: Map<Spot, Int>,
}
  claim every head: Head {
    @tie_starts.has(head) == @score.ties.any(tie => tie.start == head)
  }
  claim every spot: Spot {
    (@slur_starts.get(spot) else 0) == @score.slurs.count(slur => slur.start == spot)
  }
  claim every spot: Spot {
    (@slur_ends.get(spot) else 0) == @score.slurs.count(slur => slur.end == spot)
  }

pub fn LinkIndex.new(score: Score) -> LinkIndex {
  claim result.score == score

  var slur_starts = Map<Spot, Int>(), slur_ends = Map<Spot, Int>()
  for slur in score.slurs {
    slur_starts.increment(slur.start)
    slur_ends.increment(slur.end)
  }

  tie_starts = Set.of(score.ties.map(tie => tie.start))
  LinkIndex { score: proof_only(score), tie_starts, slur_starts, slur_ends }
}

// `start` is where the voice's first event is, and `shown` gives the pitch to write for each note.
pub fn voice_text(
  voice: Voice,
  start: Spot,
  index: LinkIndex,
  shown: fn(ConcertPitch) -> Pitch,
) -> Text {
  claim result == notation.of_events(index.score, start, voice, shown).join(" ")

  var text = ""
  for at, event in voice {
    invariant text == notation.of_events(index.score, start, voice, shown)[..at].join(" ")

    spot = Spot { ..start, event: at }
    if at > 0 { text.add(" ") }
    text.add("{event.markings.prefix()}{event.length.text()}:")
    if event.is_rest() { text.add("r") }
    spec before = text
    for head, concert in event.pitches {
      invariant text == before + notation.heads(index.score, spot, event, shown)[..head].join("+")

      if head > 0 { text.add("+") }
      text.add(shown(concert).text())
      if index.tie_starts.has(Head { spot, pitch: head }) { text.add("~") }
    }

    text.add(")".repeat(index.slur_ends.get(spot) else 0))
    text.add("(".repeat(index.slur_starts.get(spot) else 0))
  }

  text
}

// Lists what has to be stated to get from `before` to `now`, such as "key 2#".
pub fn signature_changes(before: Signature?, now: Signature) -> List<Text> {
  claim result == notation.changes(before, now)

  var changes = List<Text>()
  if before?.meter != now.meter { changes.push("meter {now.meter.text()}") }
  if before?.key != now.key { changes.push("key {pitch.key_text(now.key)}") }
  if before?.tempo != now.tempo { changes.push("tempo {now.tempo.text()}") }
  changes
}

// Writes the whole score at concert pitch.
pub fn score_text(score: Score) -> Text {
  header = score.header
  var text = "title {header.title}\n"
  for each in header.instruments {
    text.add("instrument {each.name} sounds {each.sounds.text()} needs {each.seconds_to_switch}s")
    if each.seconds_to_mute is some(seconds) { text.add(" mute {seconds}s") }
    text.add("\n")
  }

  for player, name in header.players {
    text.add("player {name} on {score.instrument(0, player).name}\n")
  }

  index = LinkIndex(score)
  for at, bar in score.bars {
    previous = score.bars.get(at - 1)
    text.add("\n{heading(previous?.signature, bar)}\n")
    for player, staff in bar.staves {
      name = header.players[player]
      if previous is some(before) and before.staves[player].instrument != staff.instrument {
        text.add("  switch {name} to {score.instrument(at, player).name}\n")
      }

      if staff.setup().states_mute(previous.map(before => before.staves[player].setup())) {
        text.add("  mute {name} {staff.mute else "off"}\n")
      }

      for voice, events in staff.voices {
        start = Spot { bar: at, player, voice, event: 0 }
        text.add("  {name}: {voice_text(events, start, index, concert => concert)}\n")
      }
    }
  }

  text
}

fn heading(before: Signature?, bar: Bar) -> Text {
  var pieces: List<Text> = ["bar {bar.number}"]
  if bar.mark is some(mark) { pieces.push("mark {mark}") }
  pieces += signature_changes(before, bar.signature)
  if bar.cue is some(cue) { pieces.push(cue_text(cue)) }
  pieces.join(" ")
}
