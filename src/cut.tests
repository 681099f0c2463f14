import ./drafts { Draft, Recipe }
import ./links { Slur }
import ./parts { part_text }
import ./samples { band_text, bars, lantern_text, music_of, score_of, tpt }
import ./selection { Passage }
import ./slow_models { model_cut, model_player_cut, random_passages }
import ./writer

fn ranges(ends: [(BarNumber, BarNumber)]) -> Selection {
  Selection { passages: ends.map(((first, last)) => Passage { first, last }) }
}

// Cuts bar 2, or one player from it. Returns the music that's left, and then the repairs.
fn without_bar_2(music: Str, player: Size? = none) -> Text {
  outcome = cut(score_of(band_text(music)), bars(2, 2, player))
  music_of(outcome.score) + outcome.repairs.map(repair => ", {repair.mend.name}").join("")
}

test "a tie into the cut is joined to one out of it on the same pitch, and any other is dropped" {
  expect without_bar_2("vln: 2:C4~; bar 2; vln: 2:C4~; bar 3; vln: 2:C4")
    == "vln: 2:C4~; bar 3; vln: 2:C4, tie_joined"
  expect without_bar_2("vln: 2:G#4~; bar 2; vln: 2:G#4~; bar 3; vln: 2:Ab4")
    == "vln: 2:G#4~; bar 3; vln: 2:Ab4, tie_joined"
  expect without_bar_2("vln: 2:C4~; bar 2; vln: 4:C4 4:D4~; bar 3; vln: 2:D4")
    == "vln: 2:C4; bar 3; vln: 2:D4, tie_out_dropped, tie_in_dropped"
  expect without_bar_2("vln: 2:C4~; bar 2; vln: 4:C4 4:C5~; bar 3; vln: 2:C5")
    == "vln: 2:C4; bar 3; vln: 2:C5, tie_out_dropped, tie_in_dropped"
  expect without_bar_2("vln: 2:C4~; bar 2; vln: 2:C4; bar 3; vln: 2:C4")
    == "vln: 2:C4; bar 3; vln: 2:C4, tie_out_dropped"
  expect without_bar_2("vln: 2:C4; bar 2; vln: 2:C4~; bar 3; vln: 2:C4")
    == "vln: 2:C4; bar 3; vln: 2:C4, tie_in_dropped"
  expect without_bar_2("vln: 2:C4~; bar 2; vln: 2:C4") == "vln: 2:C4, tie_out_dropped"
  expect without_bar_2("vln: 2:C4~+E4~; bar 2; vln: 2:C4+E4~; bar 3; vln: 2:E4+G4")
    == "vln: 2:C4+E4~; bar 3; vln: 2:E4+G4, tie_out_dropped, tie_joined"
}

test "a slur keeps those of its notes that survive, if there are two" {
  expect without_bar_2("vln: 2:C4(; bar 2; vln: 2:D4; bar 3; vln: 2:E4)")
    == "vln: 2:C4(; bar 3; vln: 2:E4)"
  expect without_bar_2("vln: 8:B3 8:C4( 8:D4 8:r; bar 2; vln: 2:E4)")
    == "vln: 8:B3 8:C4( 8:D4) 8:r, slur_shortened"
  expect without_bar_2("vln: 2:B3; bar 2; vln: 2:C4(; bar 3; vln: 8:r 8:D4 8:E4) 8:F4")
    == "vln: 2:B3; bar 3; vln: 8:r 8:D4( 8:E4) 8:F4, slur_shortened"
  expect without_bar_2("vln: 4:B3 4:C4(; bar 2; vln: 2:D4); bar 3; vln: 2:E4")
    == "vln: 4:B3 4:C4; bar 3; vln: 2:E4, slur_dropped"
  expect without_bar_2("vln: 2:B3; bar 2; vln: 4:C4( 4:D4); bar 3; vln: 2:E4")
    == "vln: 2:B3; bar 3; vln: 2:E4"
}

test "each of two notes in unison needs its own tie out of the cut" {
  expect without_bar_2("vln: 2:D4~+D4~; bar 2; vln: 2:D4~+D4; bar 3; vln: 2:D4+D4")
    == "vln: 2:D4~+D4; bar 3; vln: 2:D4+D4, tie_joined, tie_out_dropped"
  expect without_bar_2("vln: 2:D4~+D4~; bar 2; vln: 2:D4~+D4~; bar 3; vln: 2:D4+D4")
    == "vln: 2:D4~+D4~; bar 3; vln: 2:D4+D4, tie_joined, tie_joined"
}

test "each tie that a unison loses is reported" {
  expect without_bar_2("vln: 2:D4~+D4; bar 2; vln: 2:D4~+D4~; bar 3; vln: 2:D4+D4")
    == "vln: 2:D4~+D4; bar 3; vln: 2:D4+D4, tie_joined, tie_in_dropped"
  expect without_bar_2("vln: 2:D4; bar 2; vln: 2:G#4~+Ab4~; bar 3; vln: 2:G#4+Ab4")
    == "vln: 2:D4; bar 3; vln: 2:G#4+Ab4, tie_in_dropped, tie_in_dropped"
}

// The notation's ties end on the first note of a unison, but a binary score's may end on either.
test "a tie is joined to whichever note of a unison was tied out of the cut" {
  typed = score_of(band_text("vln: 2:D4~; bar 2; vln: 2:D4~; bar 3; vln: 2:D4+D4"))
  var ties = typed.ties
  ties[1].end.pitch = 1
  original = try Score.checked(typed.header, typed.bars, ties, typed.slurs)
  expect cut(original, bars(2, 2)).score.ties.map(tie => tie.end.pitch) == [1]
}

test "a tie is only joined to one in its own voice" {
  music = "vln: 2:C4; vln: 2:C4~; bar 2; vln: 2:C4~; vln: 2:C4; bar 3; vln: 2:C4; vln: 2:C4"
  expect without_bar_2(music)
    == "vln: 2:C4; vln: 2:C4; bar 3; vln: 2:C4; vln: 2:C4, tie_out_dropped, tie_in_dropped"
}

test "a tie isn't joined across a change of mute" {
  expect without_bar_2("tpt: 2:C4~; bar 2; tpt: 2:C4; bar 3; mute tpt cup; tpt: 2:C4")
    == "tpt: 2:C4; bar 3; mute tpt cup; tpt: 2:C4, tie_out_dropped"
  music = "tpt: 2:C4~; bar 2; tpt: 2:C4; bar 3; mute tpt cup; tpt: 2:C4~; bar 4; tpt: 2:C4"
  expect music_of(cut(score_of(band_text(music)), bars(2, 3)).score)
    == "tpt: 2:C4; bar 4; mute tpt cup; tpt: 2:C4"
}

test "a tie is only joined if both notes are pizz, or both arco" {
  expect without_bar_2("vln: 2:C4~; bar 2; vln: 4:C4 pizz 4:C4~; bar 3; vln: 2:C4")
    == "vln: 2:C4; bar 3; vln: pizz 2:C4, tie_out_dropped, tie_in_dropped"
  expect without_bar_2("vln: pizz 2:C4~; bar 2; vln: 4:C4 arco 4:C4~; bar 3; vln: arco 2:C4")
    == "vln: pizz 2:C4; bar 3; vln: arco 2:C4, tie_out_dropped, tie_in_dropped"
  expect without_bar_2("vln: pizz 2:C4~; bar 2; vln: 4:C4 arco 8:C4 f pizz 8:C4~; bar 3; vln: 2:C4")
    == "vln: pizz 2:C4~; bar 3; vln: f 2:C4, tie_joined"
}

// Returns what bar 3's note has once bar 2 is cut, given the markings of all three.
fn restated(first: Str, second: Str, third: Str) -> Text {
  music = without_bar_2("vln: {first} 2:C4; bar 2; vln: {second} 2:C4; bar 3; vln: {third} 2:C4")
  (music.cut_text("bar 3; vln: ").1 else panic("bar 3 is left")).trim_suffix("2:C4").trim()
}

test restated {
  "", "f > pizz", ""      => "f > pizz"
  "p", `p "dry"`, ""      => ""
  "p", "p <", ""          => "<"
  "p <", "p", ""          => "p"    // The dynamic ends the hairpin.
  "p <", "f <", ""        => "f <"  // And so the hairpin has to start again.
  "p <", "p <", ""        => ""
  "p <", ">", ""          => ">"
  "", "<", ""             => "<"
  "p <", "p", ">"         => ">"
  "p", "f", "<"           => "f <"
  "p", "f <", "p"         => "p"
  "pizz", "arco", `"dry"` => `arco "dry"`
  "pizz", "arco", "pizz"  => "pizz"
}

test "a marking is restated on the first note that needs it, in its voice and on its instrument" {
  music = "bar 2; vln: pizz 2:C4; vln: f 2:C4; bar 3; switch vln to flugel; vln: 2:C4; vln: 2:r; "
    + "bar 4; switch vln to violin; vln: 4:r 8:C4 8:C4; vln: 2:C4"
  expect without_bar_2(music)
    == "bar 3; switch vln to flugel; vln: 2:C4; vln: 2:r; "
      + "bar 4; switch vln to violin; vln: 4:r pizz 8:C4 8:C4; vln: f 2:C4"
}

test "a later cut keeps what an earlier one restated, even if it's no longer needed" {
  music = "vln: f 2:C4; bar 2; vln: p 2:C4; bar 3; vln: f 2:C4; bar 4; vln: 2:C4"
  once = cut(score_of(band_text(music)), bars(3, 3)).score
  expect music_of(cut(once, bars(2, 2)).score) == "vln: f 2:C4; bar 4; vln: f 2:C4"
}

test "passages may touch, overlap or come in any order" {
  lantern = score_of(lantern_text())
  whole = cut(lantern, bars(5, 7))
  expect cut(lantern, ranges([(7, 7), (5, 6)])) == whole
  expect cut(lantern, ranges([(5, 6), (6, 7), (6, 6)])) == whole
}

test "a later cut goes by the same bar numbers" {
  once = cut(score_of(lantern_text()), bars(5, 7)).score
  expect cut(once, bars(4, 8)).score.bars.map(each => each.number) == [1, 2, 3, 9, 10, 11, 12]
  expect cut(once, bars(4, 8)).old_positions == [0, 1, 2, 5, 6, 7, 8]
  expect cut(once, bars(6, 9)) fails :no_such_bar(6)
  expect cut(once, bars(9, 13)) fails :no_such_bar(13)
  expect cut(once, ranges([(1, 4), (8, 12)])) fails :nothing_left
}

// The order of a score's slurs means nothing.
fn in_order(slurs: [Slur]) -> List<Slur> {
  slurs.sorted_by(slur => {
    (
      slur.start.player,
      slur.start.voice,
      slur.start.bar,
      slur.start.event,
      slur.end.bar,
      slur.end.event,
    )
  })
}

fn single_bars(draft: Draft, choices: [Bool]) -> List<Passage> {
  var passages = List<Passage>()
  for at, bar in draft.bars {
    if choices[at] {
      passages.push(Passage { first: bar.number, last: bar.number })
    }
  }

  passages
}

fn expect_same_music(after: Score, expected: Score) {
  expect after.header == expected.header and after.bars == expected.bars
  expect after.ties == expected.ties
  expect in_order(after.slurs) == in_order(expected.slurs)
}

test "a cut matches a simple model" (recipe: Recipe, choices: [Bool; 16]) {
  draft = recipe.draft()
  for passages in [single_bars(draft, choices), random_passages(draft, recipe.seed)] {
    model = model_cut(draft, passages)
    if model.bars.is_empty() {
      expect cut(draft.score(), Selection { passages }) fails :nothing_left
      continue
    }

    expect_same_music(cut(draft.score(), Selection { passages }).score, model.score())
  }
}

test "a player's voices go, rests too, and all else in the bar stays" {
  bar_2 = `bar 2 mark B cue "Go"; switch tpt to flugel; mute tpt cup`
  expect without_bar_2(
    "{bar_2}; tpt: \"solo\" 2:C4; tpt: 2:r; vln: 2:C4; bar 3; tpt: 2:D4",
    player: tpt,
  ) == "{bar_2}; vln: 2:C4; bar 3; tpt: 2:D4"
}

test "no tie is joined across a player's silence, and other players keep theirs" {
  music = "tpt: 2:C4~; vln: 2:C4~; bar 2; tpt: 2:C4~; vln: 2:C4~; bar 3; tpt: 2:C4; vln: 2:C4"
  expect without_bar_2(music, player: tpt)
    == "tpt: 2:C4; vln: 2:C4~; bar 2; vln: 2:C4~; bar 3; tpt: 2:C4; vln: 2:C4"
      + ", tie_out_dropped, tie_in_dropped"
}

test "a slur keeps its notes on both sides of a player's silence" {
  expect without_bar_2("tpt: 2:C4(; bar 2; tpt: 2:D4; bar 3; tpt: 2:E4)", player: tpt)
    == "tpt: 2:C4(; bar 2; bar 3; tpt: 2:E4)"
  expect without_bar_2("tpt: 4:C4( 4:D4; bar 2; tpt: 4:E4) 4:F4(; bar 3; tpt: 2:G4)", player: tpt)
    == "tpt: 4:C4( 4:D4); bar 2; bar 3; tpt: 2:G4, slur_shortened, slur_dropped"
  expect without_bar_2("bar 2; tpt: 4:C4( 4:D4)", player: tpt) == "bar 2"
}

test "a player comes back in with the markings that they had" {
  music = "tpt: p 2:C4; bar 2; tpt: f > pizz 2:C4; vln: mp 2:C4; bar 3; tpt: 4:r 4:C4; vln: 2:C4"
  expect without_bar_2(music, player: tpt)
    == "tpt: p 2:C4; bar 2; vln: mp 2:C4; bar 3; tpt: 4:r f > pizz 4:C4; vln: 2:C4"
}

test "a player may be cut from bars where they're silent, or from every bar" {
  lantern = score_of(lantern_text())
  expect cut(lantern, bars(3, 7, player: 0))
    == Outcome { score: lantern, old_positions: List.filled_by(12, at => at), repairs: [] }
  silent = cut(lantern, bars(1, 12, player: 0)).score
  expect silent.bars.size == 12 and silent.bars.all(each => each.staves[0].voices.is_empty())
  expect cut(lantern, bars(1, 13, player: 0)) fails :no_such_bar(13)
}

test "cutting a player matches a simple model, and changes no other part" (
  recipe: Recipe,
  choices: [Bool; 16],
) {
  draft = recipe.draft()
  before = draft.score()
  player = recipe.player()
  for passages in [single_bars(draft, choices), random_passages(draft, recipe.seed)] {
    after = cut(before, Selection { passages, player }).score
    expect_same_music(after, model_player_cut(draft, passages, player).score())
    for other in 0..recipe.players {
      if other == player { continue }
      expect part_text(after, other, writer.LinkIndex(after))
        == part_text(before, other, writer.LinkIndex(before))
    }
  }
}
