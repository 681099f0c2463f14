import ./samples { band_text, score_of }

const header = """
  title Test
  instrument flute sounds C4 needs 3s
  instrument clarinet sounds Bb3 needs 5s
  player reed on flute

  """

const first_bar = "bar 1 meter 2/4 key 0 tempo 4=60\n"

fn mistake_in(text: Str) -> Text {
  _ = read_score(text) catch mistake { return "{mistake.line}: {mistake.message}" }
  "none"
}

fn mistake_in_header(lines: Str) -> Text { mistake_in("{header}{lines}\n{first_bar}") }

fn mistake_in_music(lines: Str) -> Text { mistake_in("{header}{first_bar}{lines}") }

test "signatures and instruments stay in force, and links point at their notes" {
  music = """
    reed: 4:C5( 4:E4+G4~
    # A comment.
    bar 2 mark A key 2#
    reed: 2:G4)
    bar 5
    switch reed to clarinet
    bar 6
    """
  read = read_score("{header}{first_bar}{music}")
  expect read.bars.map(each => each.number) == [1, 2, 5, 6]
  expect read.bars.map(each => each.mark) == [none, "A", none, none]
  expect read.bars.map(each => each.signature.key) == [0, 2, 2, 2]
  expect read.bars.map(each => each.staves[0].instrument) == [0, 0, 1, 1]

  start = Spot { bar: 0, player: 0, voice: 0, event: 0 }
  end = Spot { ..start, bar: 1 }
  expect read.slurs == [Slur { start, end }]
  expect read.ties == [
    Tie {
      start: Head { spot: Spot { ..start, event: 1 }, pitch: 1 },
      end: Head { spot: end, pitch: 0 },
    },
  ]
}

test mistake_in {
  ""                               => "1: the score has no bars"
  "bar 1"                          => "1: expected a title, as in: title Overture"
  "title \u{1b}\nbar 1"            => "1: the title has a control character"
  "title T\nbar 1 meter 4/4 key 0" => "2: the first bar needs a meter, a key and a tempo"
}

test mistake_in_header {
  "player reed on flute"                      => "5: there's already a player named reed"
  "player ../x on flute"                      => "5: ../x isn't a name: use a to z, digits and hyphens"
  "player brass on tuba"                      => "5: there's no instrument named tuba"
  "instrument flute sounds C4 needs 1s"       => "5: there's already an instrument named flute"
  "instrument horn sounds F needs 1s"         => "5: F isn't a pitch like F#4"
  "instrument horn sounds F3 needs 1"         => "5: 1 isn't a time like 5s"
  "instrument horn sounds F3 needs 1s mute 2" => "5: 2 isn't a time like 5s"
  "instrument horn sounds F3 needs 1s mute"   => "5: expected `instrument NAME sounds PITCH needs 5s`, and at most `mute 2s` after it"
  "reed: 2:r"                                 => "5: expected `instrument NAME sounds PITCH needs 5s`, `player NAME on INSTRUMENT` or a bar"
}

const bad_tie = "6: a tie needs the same pitch next, in its voice and on its instrument"

test mistake_in_music {
  "reed: 2:r\nreed: 4.:C4"              => "7: the voice lasts 3/8, but the bar is 2/4"
  "reed:"                               => "6: the voice lasts 0/1, but the bar is 2/4"
  "horn: 2:r"                           => "6: there's no player named horn"
  "reed 2:r"                            => "6: expected `PLAYER: NOTES`, `switch PLAYER to INSTRUMENT` or a bar"
  "reed: C4"                            => "6: C4 isn't a note like 4:C5"
  "reed: 17:C4"                         => "6: 17 isn't a length like 4 or 8."
  "reed: 4:C4~ 4:D4"                    => bad_tie
  "reed: 2:C4~"                         => bad_tie
  "reed: 2:C4~\nbar 2\nswitch reed to clarinet\nreed: 2:C4" => bad_tie
  "reed: 2:C4("                         => "6: a slur never ends"
  "reed: 2:C4)("                        => "6: a slur ends, but none has begun"
  "reed: 4:C4( 4:r)"                    => "6: a slur can't start or end on a rest"
  "reed: 2:C4\nswitch reed to clarinet" => "7: a switch has to come before the player's notes in its bar"
  "reed: pp 4:r 4:C5"                   => "6: a marking can't stand before a rest"
  `reed: "tacet" 2:r`                   => "6: a marking can't stand before a rest"
  "reed: 2:C4 <\nbar 2\nreed: 2:C4"     => "6: a marking needs a note after it"
  "reed: p < p 2:C4"                    => "6: a note can only have one dynamic"
  "reed: < > 2:C4"                      => "6: a note can only have one hairpin"
  "reed: pizz arco 2:C4"                => "6: a note can only have one pizz or arco"
  `reed: "a" f "b" 2:C4`                => "6: a note can only have one set of words"
  "reed: ffff 2:C4"                     => "6: ffff isn't a note like 4:C5"
  "reed: crescendo 2:C4"                => "6: crescendo isn't a note like 4:C5"
  "bar"                                 => "6: expected a bar number"
  "bar 1"                               => "6: bar 1 can't come after bar 1"
  "bar 2 key 0 key 1#"                  => "6: key is given twice"
  "bar 2 key"                           => "6: expected mark, meter, key or tempo, each with a value, or a cue with its words"
  "bar 2 key D"                         => "6: D isn't a key like 2#, 3b or 0"
  "bar 2 meter 4/5"                     => "6: 4/5 isn't a meter like 6/8"
  "bar 2 tempo 90"                      => "6: 90 isn't a tempo like 4=120"
  "bar 2 mark \u{7}"                    => "6: the mark has a control character"
}

const bad_words = "6: words need printable text in double quotes, with none inside"

test "a cue or a note needs proper words, and a bar has only one cue" {
  words = each(`""`, `"`, `"Go on`, `"a"b"`, `"a""b"`, `"Go"on`, "\"a\tb\"")
  expect mistake_in_music("bar 2 cue {words}") == bad_words
  expect mistake_in_music("reed: {words} 2:C4") == bad_words
  expect mistake_in_music("bar 2 cue Go") == bad_words
  expect mistake_in_music(`bar 2 cue "a" cue "b"`) == "6: cue is given twice"
}

test "a cue keeps its spaces, and a quote in a title or a mark doesn't begin words" {
  read = read_score("""
    title "Twelve  inch
    bar 1 mark "A meter 2/4 cue " key 1#  é " key 0 tempo 4=60
    bar 2 mark cue cue "mark" key 2#
    """)
  expect read.header.title == `"Twelve  inch`
  expect read.bars.map(each => each.mark) == [`"A`, "cue"]
  expect read.bars.map(each => each.cue) == [" key 1#  é ", "mark"]
  expect read.bars.map(each => each.signature.key) == [0, 2]
}

// The music begins on line 17.
fn mistake_in_band(music: Str) -> Text { mistake_in(band_text(music)) }

const tie_across_change = "17: a tie can't cross a change of mute, or between pizz and arco"

test mistake_in_band {
  "mute vln cup"                                 => "17: violin takes no mutes"
  "mute vln off"                                 => "none"
  "switch tpt to violin; mute tpt cup"           => "18: violin takes no mutes"
  "switch vln to trumpet; mute vln cup"          => "none"
  "mute tpt Cup"                                 => "17: Cup isn't a name: use a to z, digits and hyphens"
  "mute tuba cup"                                => "17: there's no player named tuba"
  "mute tpt"                                     => "17: expected `mute PLAYER NAME` or `mute PLAYER off`"
  "tpt: 2:r; mute tpt cup"                       => "18: a mute has to come before the player's notes in its bar"
  "mute tpt off; switch tpt to flugel"           => "18: a switch has to come before the player's mute in its bar"
  "vln: 2:r; mute tpt cup; switch flg to violin" => "none"
  "tpt: 2:C4~; bar 2; mute tpt cup; tpt: 2:C4"   => tie_across_change
  "mute tpt cup; tpt: 2:C4~; bar 2; mute tpt cup; tpt: 2:C4" => "none"
}

test "of two mistakes in a bar, the one that's read first is reported" {
  too_late = "a switch has to come before the player's"
  expect mistake_in_band("mute tpt cup; tpt: 2:r; switch tpt to flugel")
    == "19: {too_late} notes in its bar"
  expect mistake_in_band("tpt: 2:r; switch tpt to harp") == "18: {too_late} notes in its bar"
  expect mistake_in_band("mute tpt cup; switch tpt to harp") == "18: {too_late} mute in its bar"
  expect mistake_in_band("vln: 2:r; mute vln Cup")
    == "18: a mute has to come before the player's notes in its bar"
  expect mistake_in_band("switch hp to harp") == "17: there's no player named hp"
  expect mistake_in_band("mute hp cup now")
    == "17: expected `mute PLAYER NAME` or `mute PLAYER off`"
  expect mistake_in_band("bar 2 key D; hp: 2:r") == "17: D isn't a key like 2#, 3b or 0"
}

test "a voice's length is checked once its bar has been read, in the order of the players" {
  expect mistake_in_band("tpt: 4:r; hp: 2:r") == "18: there's no player named hp"
  expect mistake_in_band("vln: 4:r; tpt: 2:r; tpt: 8:r; bar 2; hp: 2:r")
    == "19: the voice lasts 1/8, but the bar is 2/4"
}

test "a tie can't go between pizz and arco" {
  expect mistake_in_band(each("vln: 4:C4~ pizz 4:C4", "vln: pizz 2:C4~; bar 2; vln: arco 2:C4"))
    == tie_across_change
  expect mistake_in_band("vln: 4:C4~ f > arco 4:C4") == "none"
}

test "a tie goes by the pizz of its own voice and instrument, however long ago" {
  tied = "vln: 4:C4~ pizz 4:C4"
  away = "vln: pizz 2:C4; bar 2; switch vln to flugel; "
  expect mistake_in_band("{away}vln: arco 2:C4; bar 3; switch vln to violin; bar 4; {tied}")
    == "none"
  expect mistake_in_band(away + tied).contains("pizz and arco")
  expect mistake_in_band("vln: pizz 2:C4; bar 2; vln: 2:r; {tied}").contains("pizz and arco")
}

// An editor may start a new line at any of these.
table Break           | text: Str {
  carriage_return     | "\r"
  vertical_tab        | "\u{b}"
  form_feed           | "\u{c}"
  next_line           | "\u{85}"
  line_separator      | "\u{2028}"
  paragraph_separator | "\u{2029}"
}

// What it may then show on that line. In UTF-8, Å and … have bytes in common with the breaks.
table Visible | text: Str                               | is_text: Bool {
  voice       | "  reed: 2:C4"                          | true
  comment     | "# Åse… più mosso, 歌, می\u{200c}خواند" | true
  spaces      | " \t\u{a0}"                             | false
  nothing     | ""                                      | false
}

// A comment, all that follows it up to the next LF or CRLF, and then a voice.
data Pasted { is_bare: Bool, tail: List<(Break, Visible)>, has_crlf: Bool }

fn Pasted.text(self) -> Text {
  ending = if @has_crlf { "\r\n" } else { "\n" }
  (if @is_bare { "#" } else { "  {Visible.comment.text}" })
    + @tail.map(((line_break, shown)) => "{line_break.text}{shown.text}").join("")
    + "{ending}reed: 2:D4{ending}"
}

const hidden_text = "the comment has more text after a line break that isn't LF or CRLF"

test "a score has every voice that an editor shows, or a comment is refused" (music: List<Pasted>) {
  text = header + first_bar + music.map(each => each.text()).join("")
  if music.find_where(each => each.tail.any(((_, shown)) => shown.is_text)) is some(at) {
    expect mistake_in(text) == "{6 + 2 * at}: {hidden_text}"
  } else {
    expect score_of(text).bars[0].staves[0].voices.size == text.count("reed:")
  }
}

test "no comment hides a line, wherever it stands" {
  lines = "{header}{first_bar}reed: 2:C4~\nbar 2\nreed: 2:C4".lines()
  at = each(0..lines.size)
  before = lines[..at].map(line => "{line}\n").join("")
  comment = "# see below{each(Break.all).text}"
  after = lines[at..].join("\n")
  expect mistake_in("{before}{comment}{after}") == "{at + 1}: {hidden_text}"
  expect score_of("{before}{comment}\n{after}\n{comment}") == score_of(before + after)
}
