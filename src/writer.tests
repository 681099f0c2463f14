import ./drafts { Recipe }
import ./samples { lantern_text, score_of }

test "the example is written as it was typed" {
  expect score_text(score_of(lantern_text())) == lantern_text()
}

test "slurs may nest, or share a note" {
  text = """
    title Slurs
    instrument flute sounds C4 needs 3s
    player reed on flute

    bar 0 meter 4/4 key 0 tempo 4.=60
      reed: 4:C4(( 4:D4)( 4:E4 4:F4))

    """
  expect score_text(score_of(text)) == text
}

test "a score reads back as it's written" (recipe: Recipe) {
  original = recipe.draft().score()
  expect score_of(score_text(original)) == original
}

test "a cue comes last in its heading" {
  text = score_text(score_of(lantern_text() + `bar 13 cue "Door slams" key 0 mark D`))
  expect text.ends_with("\nbar 13 mark D key 0 cue \"Door slams\"\n")
}
