import ./samples { lantern_text, score_of }

fn report_for(first: BarNumber, last: BarNumber, more_bars: Str = "") -> Text {
  original = score_of(lantern_text() + more_bars)
  passages = [Passage { first, last }]
  cut_report(original, passages, cut.cut(original, passages))
}

test "changes that the cut took are restated" {
  expect report_for(5, 7) == """
    cut 3 of 12 bars
    bar 4: horn: tie is joined across the cut
    bar 4: keys: slur is shortened
    bar 5: rehearsal mark B is cut
    bar 8: restated meter 3/4
    bar 8: restated key 2#
    bar 8: restated the switch to clarinet for reed

    """
}

test "a bar's own changes aren't reported, and nor are those that the cut undid" {
  expect report_for(2, 2) == "cut 1 of 12 bars\n"
  more =
    "bar 13 key 0\nswitch reed to flute\nbar 14 key 2#\nbar 15 meter 2/4\nswitch reed to clarinet"
  expect report_for(13, 14, more) == "cut 2 of 15 bars\n"
}

test "a cut at the start restates the whole signature" {
  expect report_for(1, 1) == """
    cut 1 of 12 bars
    bar 1: rehearsal mark A is cut
    bar 2: restated meter 4/4
    bar 2: restated key 1b
    bar 2: restated tempo 4=120

    """
}
