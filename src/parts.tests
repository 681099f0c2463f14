import ./cut
import ./drafts {
  Draft, DraftBar, DraftInstrument, DraftPitch, DraftStaff, Recipe, Signs, pitch_of, played_with,
}
import ./samples { band_text, bars, lantern_text, reed, score_of, tpt }
import ./slow_models { model_warnings, versions }

fn part_of(music: Score, player: Size) -> Text { part_text(music, player, LinkIndex(music)) }

test "a doubler's part is transposed for each instrument in turn" {
  expect part_of(score_of(lantern_text()), 0) == """
    The Lantern Waltz
    Part for reed, at written pitch

          [A], on flute, meter 4/4, key 1b, tempo 4=120
      1 | 4:F5( 4:G5 4:A5) 12:Bb5 12:A5 12:G5
      2 | 2.:F5 4:r

          switch to clarinet, key 1#
    3-4 | rest 2 bars

          [B], meter 3/4, key 4#
    5-7 | rest 3 bars
      8 | 4:E4( 4.:G#4 8:B4)
      9 | 2.:C#5
     10 | 2.:D#5

          [C]
     11 | 2.:E5~
     12 | 2.:E5

    """
}

test "a part shows the cut, and what's restated after it" {
  after = cut.cut(score_of(lantern_text()), bars(5, 7)).score
  expect part_of(after, 1) == """
    The Lantern Waltz
    Part for horn, at written pitch

            [A], on horn, meter 4/4, key 0, tempo 4=120
      1-3 | rest 3 bars
        4 | 2:r 2:A4~

            CUT from the end of bar 4 to bar 8

            meter 3/4, key 3#
        8 | 2:A4 4:r
     9-10 | rest 2 bars

            [C]
    11-12 | rest 2 bars

    """
}

test "each voice has a line" {
  expect part_of(score_of(lantern_text()), 2).contains("    1 | 1:F4+A4+C5\n      | 2:F2 2:C3\n")
}

test "a switch is left out once all of its notes are cut" {
  original = score_of(lantern_text() + "bar 13\nswitch reed to flute\nreed: 2.:D5")
  after = cut.cut(original, bars(8, 12)).score
  expect part_of(original, 0).contains("clarinet") and not part_of(after, 0).contains("clarinet")
}

// Returns the part of one of the band's players, without its heading.
fn band_part(text: Str, player: Size) -> Text {
  part_of(score_of(text), player).lines()[3..].join("\n")
}

test "each voice is transposed, and has its own ties and slurs" {
  music = "reed: 4:C5~ 4:C5( 4:E5); reed: 4:E4( 4:F4~) 4:F4"
  expect band_part(band_text(music, opening: "meter 3/4 key 0 tempo 4=60"), reed) == """
        on clarinet, meter 3/4, key 2#, tempo 4=60
    1 | 4:D5~ 4:D5( 4:F#5)
      | 4:F#4( 4:G4~) 4:G4
    """
}

test "a part has each note's markings" {
  music = `reed: "solo" < p 4:C5 f 4:D5`
  expect band_part(band_text(music), reed).ends_with(`1 | p < "solo" 4:D5 f 4:E5`)
}

test "notes follow the key of their own bar when it's respelled" {
  music = "reed: 4:B3 4:F#4; bar 2 key 5#; reed: 4:B3 4:F#4"
  expect band_part(band_text(music, opening: "meter 2/4 key 4# tempo 4=60"), reed) == """
        on clarinet, meter 2/4, key 6#, tempo 4=60
    1 | 4:C#4 4:G#4

        key 5b
    2 | 4:Db4 4:Ab4
    """
}

test "a switch between neighboring bars is marked, even across a cut" {
  music = "reed: 2:C4; bar 2; switch reed to flute; reed: 4:C4 4:r; "
    + "bar 9; switch reed to clarinet; reed: 2:C4"
  expect band_part(band_text(music), reed) == """
        on clarinet, meter 2/4, key 2#, tempo 4=60
    1 | 2:D4

        switch to flute, key 0
        QUICK: only 0.0s between clarinet in bar 1 and flute in bar 2, which needs 3s
    2 | 4:C4 4:r

        CUT from the end of bar 2 to bar 9

        switch to clarinet, key 2#
        QUICK: only 1.0s between flute in bar 2 and clarinet in bar 9, which needs 5s
    9 | 2:D4
    """
}

test "a cue comes last in its heading, and breaks a group of silent bars" {
  music = `bar 2; bar 3 cue "Door slams"; bar 4; bar 5 cue "Lights" mark B meter 3/4`
  expect band_part(band_text(music), reed) == """
          on clarinet, meter 2/4, key 2#, tempo 4=60
    1-2 | rest 2 bars

          cue "Door slams"
    3-4 | rest 2 bars

          [B], meter 3/4, cue "Lights"
      5 | rest 1 bar
    """
}

test "a change of mute is announced right after the last note, and only if it's played" {
  music = "mute tpt cup; tpt: 2:C4; bar 2; mute tpt hat; bar 3; mute tpt off; tpt: 2:C4; "
    + "bar 4; switch tpt to flugel; mute tpt cup; tpt: 2:C4; "
    + "bar 5; switch tpt to trumpet; tpt: 4:r 4:C4; bar 6; mute tpt cup"
  expect band_part(band_text(music), tpt) == """
        on trumpet, cup mute, meter 2/4, key 0, tempo 4=60
    1 | 2:C4

        mute off
        QUICK: only 2.0s between trumpet with cup mute in bar 1 and trumpet in bar 3, which needs 3s
    2 | rest 1 bar
    3 | 2:C4

        switch to flugel, cup mute
        QUICK: only 0.0s between trumpet in bar 3 and flugel with cup mute in bar 4, which needs 5s
    4 | 2:C4

        switch to trumpet
    5 | 4:r 4:C4
    6 | rest 1 bar
    """
}

test "a player who never plays isn't told of a mute" {
  expect not band_part(band_text("mute tpt cup; bar 2"), tpt).contains("mute")
}

test "a mute that came off with a switch that's never played is announced" {
  music =
    "mute tpt cup; tpt: 2:C4; bar 2; switch tpt to flugel; bar 3; switch tpt to trumpet; tpt: 2:C4"
  expect band_part(band_text(music), tpt).contains("1 | 2:C4\n\n    mute off\n    QUICK: ")
}

// Returns the trumpeter's lines of notes, with semicolons between them.
fn trumpet_notes(music: Str) -> Text {
  rows = printed_rows(part_of(score_of(band_text(music)), tpt))
  rows.flat_map(row => row.music).filter(line => not line.starts_with("rest")).join("; ")
}

test "each voice's first note after a switch has a reminder, however much later" {
  music = "tpt: p < pizz 2:C4; tpt: f pizz 2:C4; bar 2; switch tpt to flugel; tpt: 4:r 8:C4 8:C4; tpt: 2:r; "
    + `bar 3; tpt: 2:C4; tpt: > "dry" 2:C4; bar 4; switch tpt to trumpet; tpt: p 2:C4; tpt: arco 2:C4`
  expect trumpet_notes(music)
    == "p < pizz 2:C4; f pizz 2:C4; 4:r p < 8:C4 8:C4; 2:r; "
      + `2:C4; f > "dry" 2:C4; p pizz 2:C4; f > arco 2:C4`
}

test "a change of mute, or a switch that's never played, brings no reminder" {
  between = each("mute tpt cup; bar 3", "switch tpt to flugel; bar 3; switch tpt to trumpet")
  expect trumpet_notes("tpt: p 2:C4; bar 2; {between}; tpt: 2:C4") == "p 2:C4; 2:C4"
}

test "eight silent bars bring a reminder, in however many groups, and cut bars don't count" {
  seven = "tpt: mf > pizz 2:C4; bar 2; bar 3; tpt: 2:r; bar 4 mark A; bar 5; bar 6; bar 20; bar 21"
  expect trumpet_notes("{seven}; bar 23; tpt: 2:C4") == "mf > pizz 2:C4; 2:C4"
  expect trumpet_notes("{seven}; bar 22; bar 23; tpt: 2:C4") == "mf > pizz 2:C4; mf > pizz 2:C4"
}

// A row as it's printed: the lines above it, its bar numbers and its lines of music.
data PrintedRow { above: List<Text>, label: Text, music: List<Text> }

fn printed_rows(part: Str) -> List<PrintedRow> {
  var rows = List<PrintedRow>(), above = List<Text>()
  for line in part.lines()[2..] {
    match line.cut_text(" | ") {
      (label, some(music)) if label.is_blank() and above.is_empty() =>
        rows[rows.size - 1].music.push(music)
      (label, some(music)) => rows.push(PrintedRow {
        above: replace(edit above, []),
        label: label.trim(),
        music: [music],
      })
      else => if not line.is_empty() { above.push(line.trim()) }
    }
  }

  rows
}

data PrintedNote { signs: Signs, token: Text }

// A note's markings have to be in order, with at most one of each kind.
fn printed_notes(line: Str) -> List<PrintedNote> {
  var notes = List<PrintedNote>(), signs = Signs {}, seen = List<Text>(), rest = line
  while not rest.is_empty() {
    quoted = if rest.starts_with("\"") { 1 + rest[1..].find_or_end('"') } else { 0 }
    token = rest[..quoted + rest[quoted..].find_or_end(' ')]
    rest = rest[token.size..].trim_prefix(" ")
    if token[0].is_digit() {
      expect replace(edit seen, []) == signs.list()
      notes.push(PrintedNote { signs: replace(edit signs, Signs {}), token })
      continue
    }

    seen.push(token)
    match token {
      "<" | ">" => signs.hairpin = token
      "pizz" | "arco" => signs.technique = token
      else => if quoted > 0 { signs.words = token } else { signs.dynamic = token }
    }
  }

  expect seen.is_empty()
  notes
}

fn plays(bar: DraftBar, player: Int) -> Bool {
  bar.staves[player].voices.any(notes => notes.any(note => not note.heads.is_empty()))
}

// How many sharps the major key on this pitch has.
fn sharps_in_key_of(pitch: DraftPitch) -> Int {
  [0, 2, 4, -1, 1, 3, 5][pitch.letter] + 7 * pitch.sharps
}

fn key_for(instrument: DraftInstrument, concert: Int) -> Int {
  var key = concert - sharps_in_key_of(instrument.sounds)
  if key == concert { return key }
  while key.abs() > 6 { key -= 12 * key.sign() }
  key
}

fn in_hand(draft: Draft, player: Int, at: Int) -> DraftStaff {
  bar = draft.bars[at..].first_where(each => plays(each, player))
    else draft.bars.last_where(each => plays(each, player))
    else return DraftStaff { ..draft.bars[0].staves[player], mute: none }
  bar.staves[player]
}

// Lists all that the player has to know in the bar at position `at`.
fn in_force(draft: Draft, player: Int, at: Int) -> List<Text> {
  DraftStaff { instrument, mute, .. } = in_hand(draft, player, at)
  written = DraftBar { ..draft.bars[at], key: key_for(instrument, draft.bars[at].key) }
  ["switch to {instrument.name}", mute.map(name => "{name} mute") else "mute off"]
    + written.signature()
}

fn lines_above(draft: Draft, player: Int, at: Int) -> List<Text> {
  bar = draft.bars[at]
  var lines = List<Text>(), stated = in_force(draft, player, at)
  if draft.bars.get(at - 1) is some(before) {
    var known = in_force(draft, player, at - 1)
    if known[0] != stated[0] { known[1] = "mute off" }
    stated.retain(each => not known.has(each))
    if bar.number - before.number > 1 {
      lines.push("CUT from the end of bar {before.number} to bar {bar.number}")
    }
  } else {
    stated[0] = stated[0].replace("switch to", "on")
    stated.retain(each => each != "mute off")
  }

  if bar.mark is some(mark) { stated.insert(0, "[{mark}]") }
  if bar.cue is some(cue) { stated.push("cue \"{cue}\"") }
  if not stated.is_empty() { lines.push(stated.join(", ")) }
  for warning in model_warnings(draft, player) {
    if warning.last_bar == at - 1 { lines.push("QUICK: {warning.text}") }
  }

  lines
}

// Looks back to the voice's last note, for a switch or eight silent bars since then.
fn gets_reminder(draft: Draft, player: Int, at: Int, voice: Int, event: Int) -> Bool {
  notes = draft.bars[at].staves[player].voices[voice]
  if notes.find_where(note => not note.heads.is_empty()) != event { return false }
  last = draft.bars[..at].find_last_where(bar => {
    bar.staves[player].voices.get(voice) is some(earlier)
      and earlier.any(note => not note.heads.is_empty())
  }) else return false

  since = draft.bars[last..at + 1]
  since.any(
    bar => plays(bar, player)
      and bar.staves[player].instrument != since[0].staves[player].instrument
  ) or since.split_where(bar => plays(bar, player)).any(rest => rest.size >= 8)
}

fn signs_to_print(draft: Draft, player: Int, at: Int, voice: Int, event: Int) -> Signs {
  own = draft.bars[at].staves[player].voices[voice][event].signs
  if not gets_reminder(draft, player, at, voice, event) { return own }
  heard = played_with(draft.bars, at, player, voice, event)
  Signs {
    ..heard,
    technique: if heard.technique == "pizz" { "pizz" } else { own.technique },
    words: own.words,
  }
}

// Plays each written note on the instrument, and compares what's heard with the draft.
fn check_notes(draft: Draft, position: Int, player: Int, lines: [Text]) {
  bar = draft.bars[position]
  staff = bar.staves[player]
  interval = staff.instrument.sounds.sound() - pitch_of("C4").sound()
  key = key_for(staff.instrument, bar.key)
  expect lines.size == staff.voices.size
  for voice, notes in staff.voices {
    printed = printed_notes(lines[voice])
    expect printed.size == notes.size
    for event, note in notes {
      expect printed[event].signs == signs_to_print(draft, player, position, voice, event)
      chord = (printed[event].token.cut(':').1 else "").split('+').list()
      var as_written = note
      for at, edit head in as_written.heads {
        written = pitch_of(chord[at].trim_chars(ascii_set("~()")))
        expect written.sound() + interval == head.pitch.sound()

        // It's the same degree of the written key, or the nearest that needs no triple sign.
        var degree = sharps_in_key_of(head.pitch) - bar.key
        while degree + key > sharps_in_key_of(pitch_of("B##4")) { degree -= 12 }
        while degree + key < sharps_in_key_of(pitch_of("Fbb4")) { degree += 12 }
        expect sharps_in_key_of(written) - key == degree
        head.pitch = written
      }

      expect printed[event].token == as_written.text() + draft.slur_signs(bar, player, voice, event)
    }
  }
}

// Follows the part from the top, and compares each bar with the draft.
fn check_part(draft: Draft, player: Int, part: Str) {
  expect part.starts_with("Draft\nPart for {draft.players[player]}, at written pitch\n")
  var start = 0
  for row in printed_rows(part) {
    first = draft.bars[start]
    expect row.above == lines_above(draft, player, start)
    var count = 1
    if plays(first, player) {
      check_notes(draft, start, player, row.music)
    } else {
      while draft.bars.get(start + count) is some(next)
          and not plays(next, player)
          and next.key == first.key
          and lines_above(draft, player, start + count).is_empty() {
        count += 1
      }

      expect row.music == [if count == 1 { "rest 1 bar" } else { "rest {count} bars" }]
    }

    last = draft.bars[start + count - 1]
    expect row.label == if count == 1 { "{first.number}" } else { "{first.number}-{last.number}" }
    start += count
  }

  expect start == draft.bars.size
}

test "playing a part gives the music of the score, before and after cuts" (recipe: Recipe) {
  for version in versions(recipe) {
    for player in 0..recipe.players {
      check_part(version.draft, player, part_of(version.score, player))
    }
  }
}
