import ./samples { band_text, score_of, tpt }

// Returns how many bars are in each of the trumpeter's rows, with `middle` between bars 2 and 4.
fn row_sizes(middle: Str) -> List<Int> {
  text = band_text("bar 2; {middle}; bar 4", opening: "mark A meter 4/4 key 0 tempo 4=60")
  rows_for(score_of(text).bars, tpt).map(row => row.end - row.start)
}

test row_sizes {
  "bar 3"                          => [4]
  "bar 3; tpt: 2:r 2:r"            => [4]
  "bar 3; vln: 1:C4"               => [4]
  "bar 3 meter 4/4"                => [4]
  "bar 3; tpt: 1:r; tpt: 2:r 2:C4" => [2, 1, 1]
  "bar 3 mark B"                   => [2, 2]
  `bar 3 cue "Go"`                 => [2, 2]
  "bar 3 meter 2/2"                => [2, 2]  // The bars are as long, but are counted differently.
  "bar 3 key 1#"                   => [2, 2]
  "bar 3 tempo 4=61"               => [2, 2]
  ""                               => [2, 1]
}
