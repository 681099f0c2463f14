import ./samples { score_of }

// Returns how many bars are in each row, where `middle` comes between bar 2 and bar 4.
fn row_sizes(middle: Str) -> List<Int> {
  text = """
    title T
    instrument flute sounds C4 needs 1s
    player reed on flute
    player other on flute
    bar 1 mark A meter 4/4 key 0 tempo 4=60
    bar 2
    {middle}
    bar 4
    """
  rows_for(score_of(text).bars, 0).map(row => row.end - row.start)
}

test row_sizes {
  "bar 3"                            => [4]
  "bar 3\nreed: 2:r 2:r"             => [4]
  "bar 3\nother: 1:C4"               => [4]
  "bar 3 meter 4/4"                  => [4]
  "bar 3\nreed: 1:r\nreed: 2:r 2:C4" => [2, 1, 1]
  "bar 3 mark B"                     => [2, 2]
  `bar 3 cue "Go"`                   => [2, 2]
  "bar 3 meter 2/2"                  => [2, 2]  // The bars are as long, but are counted differently.
  "bar 3 key 1#"                     => [2, 2]
  "bar 3 tempo 4=61"                 => [2, 2]
  ""                                 => [2, 1]
}
