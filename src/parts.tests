import ./cut { Passage }
import ./samples { Sketch, lantern_text, notes_of, score_of, sketched }

fn part_of(music: Score, player: Size) -> Text { part_text(music, player, LinkIndex(music)) }

test "a doubler's part is transposed for each instrument in turn" {
  expect part_of(score_of(lantern_text()), 0) == """
    The Lantern Waltz
    Part for reed, at written pitch

          [A], on flute, meter 4/4, key 1b, tempo 4=120
      1 | 4:F5( 4:G5 4:A5) 12:Bb5 12:A5 12:G5
      2 | 2.:F5 4:r

          switch to clarinet, key 1#
    3-4 | rest 2 bars

          [B], meter 3/4, key 4#
    5-7 | rest 3 bars
      8 | 4:E4( 4.:G#4 8:B4)
      9 | 2.:C#5
     10 | 2.:D#5

          [C]
     11 | 2.:E5~
     12 | 2.:E5

    """
}

test "a part shows the cut, and what's restated after it" {
  after = cut.cut(score_of(lantern_text()), [Passage { first: 5, last: 7 }]).score
  expect part_of(after, 1) == """
    The Lantern Waltz
    Part for horn, at written pitch

            [A], on horn, meter 4/4, key 0, tempo 4=120
      1-3 | rest 3 bars
        4 | 2:r 2:A4~

            CUT from the end of bar 4 to bar 8

            meter 3/4, key 3#
        8 | 2:A4 4:r
     9-10 | rest 2 bars

            [C]
    11-12 | rest 2 bars

    """
}

test "each voice has a line" {
  expect part_of(score_of(lantern_text()), 2).contains("    1 | 1:F4+A4+C5\n      | 2:F2 2:C3\n")
}

test "a switch is left out once all of its notes are cut" {
  original = score_of(lantern_text() + "bar 13\nswitch reed to flute\nreed: 2.:D5")
  after = cut.cut(original, [Passage { first: 8, last: 12 }]).score
  expect part_of(original, 0).contains("clarinet") and not part_of(after, 0).contains("clarinet")
}

// Follows the part from the top as a player would, and compares each bar with the sketch.
test "playing the part gives the music of the score" (sketch: Sketch) {
  notes = notes_of(sketch)
  var stated = Map<Text, Text>(), next_bar = 1
  for line in part_of(sketched(sketch), 1).lines()[2..] {
    (numbers, some(music)) = line.trim().cut_text(" | ") else {
      for direction in line.trim().split_text(", ") {
        (what, value) = direction.replace("switch to", "on").cut(' ')
        stated[what] = value else ""
      }

      continue
    }

    words = music.words().list()
    count = if words is ["rest", digits, _] { try digits.to_int() } else { 1 }
    expect numbers == if count == 1 { "{next_bar}" } else { "{next_bar}-{next_bar + count - 1}" }
    on_clarinet = stated.get("on") == "clarinet"
    for number in next_bar..next_bar + count {
      bar = sketch[number - 1]
      expect stated.has("[M{number}]") == bar.has_mark
      expect stated.get("meter") == if bar.is_waltz { "3/4" } else { "4/4" }
      expect stated.get("tempo") == if bar.is_fast { "4=120" } else { "4=60" }
      expect stated.get("key") == ["0", "1#", "2#", "3#"][Int(bar.is_sharp) + 2 * Int(on_clarinet)]
      for half in 0..2 {
        note = notes[2 * (number - 1) + half]
        written = if words[0] == "rest" {
          "r"
        } else {
          try words[half].cut(':').1?.trim_chars(ascii_set("()"))
        }

        sounding = if on_clarinet {
          written.replace("D4", "C4").replace("F#4", "E4")
        } else {
          written
        }

        heads = note.heads.map(head => if note.tied.has(head) { "{head}~" } else { "{head}" })
        expect sounding == if heads.is_empty() { "r" } else { heads.join("+") }
        if not heads.is_empty() {
          expect on_clarinet == note.on_clarinet and (sounding != written) == on_clarinet
        }
      }
    }

    next_bar += count
  }

  expect next_bar == sketch.size + 1
}
