import ./drafts { Recipe }
import ./samples { band_text, lantern_text, music_of, score_of }

test "the example is written as it was typed" {
  expect score_text(score_of(lantern_text())) == lantern_text()
}

test "slurs may nest, or share a note" {
  text = """
    title Slurs
    instrument flute sounds C4 needs 3s
    player reed on flute

    bar 0 meter 4/4 key 0 tempo 4.=60
      reed: 4:C4(( 4:D4)( 4:E4 4:F4))

    """
  expect score_text(score_of(text)) == text
}

test "a score reads back as it's written" (recipe: Recipe) {
  original = recipe.draft().score()
  expect score_of(score_text(original)) == original
}

test "a cue comes last in its heading" {
  text = score_text(score_of(lantern_text() + `bar 13 cue "Door slams" key 0 mark D`))
  expect text.ends_with("\nbar 13 mark D key 0 cue \"Door slams\"\n")
}

fn shown(music: Str) -> Text { music_of(score_of(band_text(music))) }

test "a mute is only written where it's needed" {
  expect shown("mute tpt off; mute vln off; bar 2; mute tpt cup; bar 3; mute tpt cup")
    == "bar 2; mute tpt cup; bar 3"
  expect shown("mute tpt cup; bar 2; mute tpt wa-2; bar 3; bar 4; mute tpt off")
    == "mute tpt cup; bar 2; mute tpt wa-2; bar 3; bar 4; mute tpt off"
  expect shown("mute tpt cup; mute tpt harmon") == "mute tpt harmon"
}

test "only a switch to another instrument takes the mute off" {
  expect shown("mute tpt cup; bar 2; switch tpt to trumpet; bar 3; mute tpt off")
    == "mute tpt cup; bar 2; bar 3; mute tpt off"
  expect shown(
    "mute tpt cup; bar 2; switch tpt to flugel; bar 3; switch tpt to trumpet; mute tpt off"
  ) == "mute tpt cup; bar 2; switch tpt to flugel; bar 3; switch tpt to trumpet"
  expect shown("mute tpt cup; bar 2; switch tpt to flugel; mute tpt cup")
    == "mute tpt cup; bar 2; switch tpt to flugel; mute tpt cup"
}

test "markings are read in any order, kept even if redundant, and written in one order" {
  expect shown(`vln: "very  dry" pizz < p 4:C5~( p pizz 4:C5); vln: 4:r arco > 4:C4+E4`)
    == `vln: p < pizz "very  dry" 4:C5~( p pizz 4:C5); vln: 4:r > arco 4:C4+E4`
  dynamic = each("ppp", "pp", "p", "mp", "mf", "f", "ff", "fff")
  expect shown("vln: \"4:r\" {dynamic} 2:C4") == "vln: {dynamic} \"4:r\" 2:C4"
}
