import ./drafts { Draft, DraftBar, Place, Recipe }
import ./samples { band_text, bars, lantern_text, score_of, tpt }
import ./selection { Passage }
import ./slow_models { model_cut, model_player_cut, random_passages, remove_one, tied_over }

fn report_of(original: Score, selection: Selection) -> Text {
  cut_report(original, selection, cut.cut(original, selection))
}

fn report_for(first: BarNumber, last: BarNumber, more_bars: Str = "") -> Text {
  report_of(score_of(lantern_text() + more_bars), bars(first, last))
}

test "changes that the cut took are restated" {
  expect report_for(5, 7) == """
    cut 3 of 12 bars
    bar 4: horn: tie is joined across the cut
    bar 4: keys: slur is shortened
    bar 5: rehearsal mark B is cut
    bar 8: restated meter 3/4
    bar 8: restated key 2#
    bar 8: restated the switch to clarinet for reed

    """
}

test "a bar's own changes aren't reported, and nor are those that the cut undid" {
  expect report_for(2, 2) == "cut 1 of 12 bars\n"
  more =
    "bar 13 key 0\nswitch reed to flute\nbar 14 key 2#\nbar 15 meter 2/4\nswitch reed to clarinet"
  expect report_for(13, 14, more) == "cut 2 of 15 bars\n"
}

test "a cut at the start restates the whole signature" {
  expect report_for(1, 1) == """
    cut 1 of 12 bars
    bar 1: rehearsal mark A is cut
    bar 2: restated meter 4/4
    bar 2: restated key 1b
    bar 2: restated tempo 4=120

    """
}

test "each of two passages is compared with the bar that's left before it" {
  more = "bar 13 mark D key 0\nswitch reed to flute\nreed: 2.:G4~\nbar 14\nreed: 2.:G4"
  passages = [Passage { first: 12, last: 13 }, Passage { first: 5, last: 7 }]
  expect report_of(score_of(lantern_text() + more), Selection { passages }) == """
    cut 5 of 14 bars
    bar 4: horn: tie is joined across the cut
    bar 4: keys: slur is shortened
    bar 5: rehearsal mark B is cut
    bar 8: restated meter 3/4
    bar 8: restated key 2#
    bar 8: restated the switch to clarinet for reed
    bar 11: reed: tie into the cut is dropped
    bar 13: rehearsal mark D is cut
    bar 14: restated key 0
    bar 14: restated the switch to flute for reed
    bar 14: reed: tie out of the cut is dropped, so the note starts afresh

    """
}

test "a cue that's cut is reported after its bar's rehearsal mark" {
  expect report_for(13, 13, `bar 13 cue "Door slams" mark D`) == """
    cut 1 of 13 bars
    bar 13: rehearsal mark D is cut
    bar 13: cue "Door slams" is cut

    """
}

// Returns the report's entries, with semicolons between them.
fn band_report(music: Str, first: BarNumber = 2, last: BarNumber = 2) -> Text {
  report_of(score_of(band_text(music)), bars(first, last)).lines()[1..].join("; ")
}

test "mutes are restated after all of the switches" {
  expect band_report("bar 2; mute tpt cup; switch vln to flugel; mute vln hat; bar 3")
    == "bar 3: restated the switch to flugel for vln; bar 3: restated cup mute for tpt; "
      + "bar 3: restated hat mute for vln"
}

test "a mute is restated if its bar needs the line now, and didn't before" {
  expect band_report("mute tpt cup; bar 2; switch tpt to flugel; bar 3; switch tpt to trumpet")
    == "bar 3: restated mute off for tpt"
  expect band_report("mute tpt cup; bar 2; switch tpt to flugel; bar 3")
    == "bar 3: restated the switch to flugel for tpt"
  expect band_report("bar 2; mute tpt cup; bar 3; mute tpt hat") == ""
  expect band_report("mute tpt cup; bar 2", 1, 1).ends_with("; bar 2: restated cup mute for tpt")
}

test "markings are restated after mutes and before ties, by player and voice" {
  music = "bar 2; mute flg cup; vln: f > pizz 2:C4~; vln: p 2:C4; tpt: mf < 2:C4; "
    + `bar 3; vln: 2:C4; vln: "dry" < 2:C4; tpt: 4:r 4:C4`
  expect band_report(music)
    == "bar 3: restated cup mute for flg; bar 3: restated mf < for tpt; "
      + "bar 3: restated f > pizz for vln; bar 3: restated p for vln; "
      + "bar 3: vln: tie out of the cut is dropped, so the note starts afresh"
}

test "a player's report counts each named bar once, and no bar that's already gone" {
  passages = [Passage { first: 2, last: 8 }, Passage { first: 3, last: 4 }]
  once = cut.cut(score_of(lantern_text()), bars(5, 7)).score
  expect report_of(once, Selection { passages, player: 1 }) == "cut horn from 4 of 9 bars\n"
}

test "a player's report has their markings and ties, and nothing that stays in the bar" {
  music = `tpt: 2:C4~; bar 2 mark B key 1# cue "Go"; tpt: 4:C4 f 4:C4~; bar 3; tpt: 2:C4`
  expect report_of(score_of(band_text(music)), bars(2, 2, player: tpt)) == """
    cut tpt from 1 of 3 bars
    bar 1: tpt: tie into the cut is dropped
    bar 3: restated f for tpt
    bar 3: tpt: tie out of the cut is dropped, so the note starts afresh

    """
}

// Lists what a bar has to state if it follows `before`, or else opens the score.
fn statements(draft: Draft, before: (read DraftBar)?, bar: DraftBar) -> List<Text> {
  var stated = bar.signature()
  if before is some(other) { stated.retain(each => not other.signature().has(each)) }
  for player, staff in bar.staves {
    if staff.instrument != (before else draft.bars[0]).staves[player].instrument {
      stated.push("the switch to {staff.instrument.name} for {draft.players[player]}")
    }

    held = before.map(other => other.staves[player])
    if staff.mute != (if held?.instrument == staff.instrument { held?.mute } else { none }) {
      stated.push(
        "{staff.mute.map(mute => "{mute} mute") else "mute off"} for {draft.players[player]}"
      )
    }
  }

  stated
}

// Lists what became of a voice's ties at each end of the bar that moved from `old_at` to `at`.
fn tie_news(
  draft: Draft,
  after: Draft,
  old_at: Int,
  at: Int,
  player: Int,
  voice: Int,
) -> List<Text> {
  var news = List<Text>()
  if draft.bars.get(old_at + 1)?.number != after.bars.get(at + 1)?.number
      or after.bars.get(at + 1)?.staves[player].voices.size == 0 {
    joined = tied_over(after.bars[at], player, voice).size
    news.grow_by(joined, "tie is joined across the cut")
    news.grow_to(tied_over(draft.bars[old_at], player, voice).size, "tie into the cut is dropped")
  }

  if old_at == 0 { return news }
  var still_held = if at == 0 { List<Int>() } else { tied_over(after.bars[at - 1], player, voice) }
  for sound in tied_over(draft.bars[old_at - 1], player, voice) {
    if not remove_one(edit still_held, sound) {
      news.push("tie out of the cut is dropped, so the note starts afresh")
    }
  }

  news
}

// A slur is reported where it now starts, or where it now ends if only that has moved.
fn slur_news(before: [Place], after: [Place]) -> (u32, Text)? {
  start = try after.first()
  end = try after.last()
  if before.first() == start and before.last() == end { return none }
  if start == end {
    return (start.number, "slur is dropped, since only one of its notes is left")
  }

  (if before.first() == start { end.number } else { start.number }, "slur is shortened")
}

// Lists what's written in `bar` that `after` no longer has, in the report's order.
fn model_losses(bar: DraftBar, after: Draft) -> List<Text> {
  kept = after.bars.first_where(each => each.number == bar.number)
  var lost = List<Text>()
  if bar.mark is some(mark) and kept?.mark != mark { lost.push("rehearsal mark {mark} is cut") }
  if bar.cue is some(cue) and kept?.cue != cue { lost.push("cue \"{cue}\" is cut") }
  for player, staff in bar.staves {
    for voice, notes in staff.voices {
      left = kept?.staves[player].voices.get(voice)
      for event, note in notes {
        if note.signs.words is some(words) and left.map(now => now[event].signs)?.words != words {
          lost.push("words {words} for {after.players[player]} are cut")
        }
      }
    }
  }

  lost.map(loss => "bar {bar.number}: {loss}")
}

// Works out the report's lines, in no order, by comparing the drafts before and after the cut.
fn model_entries(draft: Draft, after: Draft) -> List<Text> {
  var lines = List<Text>(), slurs = Set<(Int, Int, Int)>()
  for old_at, bar in draft.bars {
    lines += model_losses(bar, after)
    at = after.bars.find_where(kept => kept.number == bar.number) else continue
    own = statements(draft, draft.bars.get(old_at - 1), bar)
    for stated in statements(draft, after.bars.get(at - 1), bar) {
      if not own.has(stated) { lines.push("bar {bar.number}: restated {stated}") }
    }

    for player, staff in bar.staves {
      for voice, notes in staff.voices {
        slurs.extend(notes.flat_map(note => note.slurs.map(id => (Int(player), Int(voice), id))))
        left = after.bars[at].staves[player].voices.get(voice) else continue
        for event, note in left {
          gained = note.signs.list().filter(sign => not notes[event].signs.list().has(sign))
          if gained.is_empty() { continue }
          lines.push("bar {bar.number}: restated {gained.join(" ")} for {draft.players[player]}")
        }

        for news in tie_news(draft, after, old_at, at, player, voice) {
          lines.push("bar {bar.number}: {draft.players[player]}: {news}")
        }
      }
    }
  }

  for (player, voice, id) in slurs {
    before = draft.notes_under(player, voice, id)
    (number, news) = slur_news(before, after.notes_under(player, voice, id)) else continue
    lines.push("bar {number}: {draft.players[player]}: {news}")
  }

  lines
}

fn check_report(report: Str, heading: Str, draft: Draft, after: Draft) {
  lines = report.lines().map(line => "{line}")
  expect lines[0] == heading
  expect lines[1..].sorted() == model_entries(draft, after).sorted()
  lost = draft.bars.flat_map(bar => model_losses(bar, after))
  expect lines.filter(line => lost.has(line)) == lost
  expect lines[1..].filter_map(line => line.cut(':').0.trim_prefix("bar ").to_int()).is_sorted()
}

test "the report matches a simple model" (recipe: Recipe) {
  draft = recipe.draft()
  passages = random_passages(draft, recipe.seed)
  after = model_cut(draft, passages)
  if after.bars.is_empty() { return }
  heading = "cut {draft.bars.size - after.bars.size} of {draft.bars.size} bars"
  check_report(report_of(draft.score(), Selection { passages }), heading, draft, after)
}

test "a player's report matches a simple model" (recipe: Recipe) {
  draft = recipe.draft()
  passages = random_passages(draft, recipe.seed)
  player = recipe.player()
  named = draft.bars.size - model_cut(draft, passages).bars.size
  heading = "cut {draft.players[player]} from {named} of {draft.bars.size} bars"
  after = model_player_cut(draft, passages, player)
  check_report(report_of(draft.score(), Selection { passages, player }), heading, draft, after)
}
