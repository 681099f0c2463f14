// These tests run the real main on a simulated machine. Their scores are in examples/ and
// test/scores/.
import server/scenarios {
  CommandResult, check_all_or_nothing, check_concurrent, main_host, read_file, run_command,
  write_file,
}
import ./drafts { Draft, Recipe }
import ./samples { lantern_text, sample }
import ./slow_models { model_cut, model_warnings, random_passages }

fn with_files(files: [(Str, [u8])], scene: fn()) {
  scenarios.run(main, autostart: false, files: files, scene)
}

// Starts with a score in show.txt and show.pit. Packing it has to give just these `warnings`.
fn with_packed(text: Str, warnings: Str = "", scene: fn()) {
  with_files([("show.txt", text)], () => {
    expect run_command("pack show.txt -o show.pit") == CommandResult { stderr: warnings }
    scene()
  })
}

fn failed(exit_code: Int, message: Str) -> CommandResult {
  CommandResult { exit_code, stderr: "pit: {message}\n" }
}

test "show prints what was packed" with scenarios {
  with_packed(lantern_text(), () => {
    expect run_command("show show.pit") == CommandResult { stdout: lantern_text() }
  })
}

test "a wrong score exits with 1, and a wrong file or option with 2" with scenarios {
  with_packed(lantern_text(), () => {
    write_file("short.txt", lantern_text().replace("2.:B4", "2:B4"))
    expect run_command("pack short.txt -o x")
      == failed(1, "short.txt:44: the voice lasts 1/2, but the bar is 3/4")
    expect read_file("x") is none
    expect run_command("show show.txt") == failed(1, "show.txt: it isn't a binary score")
    expect run_command("show x") == failed(2, "x: no such file or folder")
    expect run_command("pack show.txt").exit_code == 2
    expect run_command("--help").stdout.contains("usage")
  })
}

test "cut saves a score in which the lost changes are restated" with scenarios {
  with_packed(lantern_text(), () => {
    result = run_command("cut show.pit 5-7 10 -o new.pit")
    expect result.exit_code == 0 and result.stdout.starts_with("cut 4 of 12 bars\n")
    expect run_command("show new.pit").stdout.ends_with("""
      bar 4
        horn: 2:r 2:D4~
        keys: 2:G4+C5 2:A4+D5)

      bar 8 meter 3/4 key 2#
        switch reed to clarinet
        reed: 4:D4( 4.:F#4 8:A4)
        horn: 2:D4 4:r

      bar 9
        reed: 2.:B4

      bar 11 mark C
        reed: 2.:D5~

      bar 12
        reed: 2.:D5

      """)
  })
}

test "a cut that makes no sense saves nothing" with scenarios {
  with_packed(lantern_text(), () => {
    expect run_command("cut show.pit 5-13 -o x") == failed(1, "show.pit has no bar 13")
    expect run_command("cut show.pit 1-12 -o x") == failed(1, "that would cut every bar")
    expect run_command(
      "cut show.pit {each("", "7-5", "B", "5-", "1-2-3", "4294967296")} -o x"
    ).exit_code == 2
    expect read_file("x") is none
  })
}

test "parts writes a file for each player" with scenarios {
  with_packed(lantern_text(), () => {
    expect run_command("parts show.pit -o monday") == CommandResult {}
    for name in ["reed", "horn", "keys"] {
      expect (try read_file("monday/{name}.txt")).contains("Part for {name},")
    }

    write_file("monday/reed.txt", "pencilled in")
    expect run_command("parts show.pit -o monday") == failed(2, "monday: it already exists")
    expect read_file("monday/reed.txt") == "pencilled in"
  })
}

test "parts refuses an empty folder, but makes a new one inside it" with scenarios {
  with_packed(lantern_text(), () => {
    main_host().edit_disk(disk => { disk.folders["monday"] = true })
    expect run_command("parts show.pit -o {each("monday", "monday/", "/here/monday")}")
      == failed(2, "monday: it already exists")
    expect read_file("monday/reed.txt") is none
    expect run_command("parts show.pit -o monday/parts") == CommandResult {}
    expect read_file("monday/parts/reed.txt") is not none
  })
}

test "a switch that a cut has rushed is warned of, and marked in the part" with scenarios {
  with_packed(lantern_text(), () => {
    problem = "only 4.5s between flute in bar 2 and clarinet in bar 8, which needs 5s\n"
    warning = "pit: warning: reed has {problem}"
    result = run_command("cut show.pit 5-7 -o new.pit")
    expect result.exit_code == 0 and result.stderr == warning
    expect run_command("parts new.pit -o new") == CommandResult { stderr: warning }
    expect (try read_file("new/reed.txt")).contains(
      "switch to clarinet, key 1#\n      QUICK: {problem}"
    )
    expect run_command("cut show.pit 6-7 -o relaxed.pit").stderr == ""
  })
}

test "a cut restates mutes and markings, and warns of a mute that it has rushed" with scenarios {
  with_packed(sample("rooftop"), () => {
    problem =
      "only 0.5s between trumpet with cup mute in bar 1 and trumpet in bar 4, which needs 2s\n"
    report = """
      cut 2 of 5 bars
      bar 2: rehearsal mark B is cut
      bar 2: cue "Goodnight, Anna" is cut
      bar 2: words "very dry" for vln are cut
      bar 4: restated mute off for tpt
      bar 4: restated ff for tpt
      bar 4: restated f > pizz for vln

      """
    expect run_command("cut show.pit 2-3 -o tuesday.pit")
      == CommandResult { stdout: report, stderr: "pit: warning: tpt has {problem}" }
    expect run_command("show tuesday.pit").stdout == sample("rooftop-without-2-3")
    expect run_command("parts tuesday.pit -o parts").stderr == "pit: warning: tpt has {problem}"
    expect (try read_file("parts/tpt.txt")).contains(
      "mute off, cue \"Door slams\"\n    QUICK: {problem}"
    )
  })
}

test "a mute that comes with a switch is warned of, and marked in the part" with scenarios {
  // Until the cut, the player has exactly enough time.
  with_packed(sample("doubler"), () => {
    problem =
      "only 3.0s between bass in bar 1 and tuba with straight mute in bar 4, which needs 6s\n"
    warning = "pit: warning: low has {problem}"
    expect run_command("cut show.pit 3 -o tuesday.pit")
      == CommandResult { stdout: "cut 1 of 4 bars\n", stderr: warning }
    expect run_command("parts tuesday.pit -o parts") == CommandResult { stderr: warning }
    expect (try read_file("parts/low.txt")).contains(
      "switch to tuba, straight mute\n    QUICK: {problem}"
    )
  })
}

test "a cut restates markings for each voice and instrument" with scenarios {
  with_packed(sample("doubles"), () => {
    report = """
      cut 1 of 4 bars
      bar 1: vc: tie into the cut is dropped
      bar 3: restated p for low
      bar 3: restated pizz for vc
      bar 3: vc: tie out of the cut is dropped, so the note starts afresh
      bar 4: restated pizz for low
      bar 4: restated f < for vc

      """
    expect run_command("cut show.pit 2 -o tuesday.pit") == CommandResult { stdout: report }
    expect run_command("show tuesday.pit").stdout == sample("doubles-without-2")
  })
}

test "a tie across a change of mute, or a marking on a rest, is refused with its line"
    with scenarios {
  with_files([("held.txt", sample("held")), ("hush.txt", sample("hush"))], () => {
    expect run_command("pack held.txt -o held.pit")
      == failed(1, "held.txt:5: a tie can't cross a change of mute, or between pizz and arco")
    expect run_command("pack hush.txt -o hush.pit")
      == failed(1, "hush.txt:5: a marking can't stand before a rest")
  })
}

test "a comment that hides a line of music is refused with its line" with scenarios {
  with_files([], () => {
    opening = """
      title Tune
      instrument flute sounds C4 needs 0s
      player fl on flute
      bar 1 meter 2/4 key 0 tempo 4=120

      """
    problem = "the comment has more text after a line break that isn't LF or CRLF"
    write_file("tune.txt", "{opening}# the tune\rfl: 2:C5\n")
    expect run_command("pack tune.txt -o tune.pit") == failed(1, "tune.txt:5: {problem}")
    pasted = "{opening}# più mosso\nfl: 2:C5\nbar 2\n# the reply\u{2028}fl: 2:D5\n"
    write_file("pasted.txt", pasted.replace("\n", "\r\n"))
    expect run_command("pack pasted.txt -o pasted.pit") == failed(1, "pasted.txt:8: {problem}")
    expect read_file("tune.pit") is none and read_file("pasted.pit") is none
  })
}

// The underscore sample has both of these warnings until it's cut.
const rushed_tpt = "pit: warning: tpt has only 0.0s between trumpet in bar 2"
  + " and trumpet with cup mute in bar 3, which needs 2s\n"

const rushed_reed =
  "pit: warning: reed has only 0.0s between flute in bar 3 and clarinet in bar 4, which needs 5s\n"

test "one player is cut from a passage, and then another from every bar" with scenarios {
  with_packed(sample("underscore"), rushed_tpt + rushed_reed, () => {
    report = """
      cut tpt from 2 of 5 bars
      bar 1: tpt: tie into the cut is dropped
      bar 2: words "solo" for tpt are cut
      bar 4: tpt: tie out of the cut is dropped, so the note starts afresh
      bar 4: tpt: slur is shortened

      """
    expect run_command("cut show.pit 2-3 --player tpt -o tuesday.pit")
      == CommandResult { stdout: report, stderr: rushed_reed }
    expect run_command("show tuesday.pit").stdout == sample("underscore-without-tpt-in-2-3")
    expect run_command("cut tuesday.pit 1-3 3-5 --player reed -o wednesday.pit")
      == CommandResult { stdout: "cut reed from 5 of 5 bars\n" }
    expect run_command("show wednesday.pit").stdout == sample("underscore-without-reed-too")
  })
}

test "words go with their notes, and the report lists them" with scenarios {
  with_packed(sample("strings"), () => {
    whole = """
      cut 2 of 4 bars
      bar 2: rehearsal mark B is cut
      bar 2: cue "Anna enters" is cut
      bar 2: words "at the tip" for vln2 are cut
      bar 2: words "8va to the end" for vln are cut
      bar 2: words "lean" for vln are cut
      bar 2: words "lean" for vln are cut
      bar 3: words "hold" for vln2 are cut
      bar 4: restated f for vln

      """
    expect run_command("cut show.pit 2-3 -o tuesday.pit") == CommandResult { stdout: whole }
    thinned = """
      cut vln from 2 of 4 bars
      bar 2: words "8va to the end" for vln are cut
      bar 2: words "lean" for vln are cut
      bar 2: words "lean" for vln are cut
      bar 4: restated f for vln

      """
    expect run_command("cut show.pit 2-3 --player vln -o thinner.pit")
      == CommandResult { stdout: thinned }
    expect run_command("show thinner.pit").stdout == sample("strings-without-vln-in-2-3")
  })
}

test "a cut of a missing player or bar, or of two players, saves nothing" with scenarios {
  with_packed(sample("underscore"), rushed_tpt + rushed_reed, () => {
    for name in ["oboe", "Tpt"] {
      expect run_command("cut show.pit 2 --player {name} -o thursday.pit")
        == failed(1, "show.pit has no player {name}")
    }

    expect run_command("cut show.pit 2-6 --player tpt -o thursday.pit")
      == failed(1, "show.pit has no bar 6")
    for second in ["reed", "tpt"] {
      twice = run_command("cut show.pit 2 --player tpt --player {second} -o thursday.pit")
      expect twice.exit_code == 2 and twice.stdout == "" and twice.stderr.contains("given twice")
    }

    expect run_command("pack show.txt --player tpt -o thursday.pit").exit_code == 2
    expect read_file("thursday.pit") is none
    result = run_command("cut show.pit 2 --player reed -o thursday.pit")
    expect result.exit_code == 0 and result.stdout == "cut reed from 1 of 5 bars\n"
  })
}

test "a second -o replaces the first, but is refused in a cut of one player" with scenarios {
  with_packed(lantern_text(), () => {
    expect run_command("cut show.pit 2 --player reed -o first -o second").exit_code == 2
    expect run_command("cut show.pit 2 -o first -o second").exit_code == 0
    expect read_file("first") is none and run_command("show second").exit_code == 0
  })
}

test "a player's part counts the bars that they're cut from as rests" with scenarios {
  with_packed(lantern_text(), () => {
    expect run_command("cut show.pit 8-10 --player reed -o new.pit").exit_code == 0
    expect run_command("parts new.pit -o new") == CommandResult {}
    part = read_file("new/reed.txt") else panic("reed has a part")
    expect part.contains("5-10 | rest 6 bars\n") and not part.contains("CUT")
  })
}

// README.md shows this cut, its report and its parts.
test "a scene change is cut and made into parts, and what's refused afterward changes nothing"
    with scenarios {
  with_packed(sample("scene"), () => {
    report = """
      cut 2 of 4 bars
      bar 1: vc: tie is joined across the cut
      bar 4: restated meter 3/4
      bar 4: restated key 3b
      bar 4: restated tempo 4=90
      bar 4: restated the switch to clarinet for reed
      bar 4: vc: slur is dropped, since only one of its notes is left

      """
    problem = "only 1.6s between flute in bar 1 and clarinet in bar 4, which needs 5s"
    warning = "pit: warning: reed has {problem}\n"
    expect run_command("cut show.pit 2-3 -o spare.pit -o tuesday.pit")
      == CommandResult { stdout: report, stderr: warning }
    expect run_command("show tuesday.pit") == CommandResult { stdout: sample("scene-without-2-3") }
    expect run_command("parts tuesday.pit -o tuesday") == CommandResult { stderr: warning }

    expect run_command("parts show.pit -o tuesday") == failed(2, "tuesday: it already exists")
    expect run_command("cut tuesday.pit 3-4 -o wednesday.pit")
      == failed(1, "tuesday.pit has no bar 3")
    expect run_command("cut tuesday.pit 1-4 -o wednesday.pit")
      == failed(1, "that would cut every bar")
    expect run_command("cut tuesday.pit 1 --player reed -o spare.pit -o wednesday.pit")
      == failed(2, "--out was given twice (see --help)")

    expect main_host().edit_disk(disk => disk.files.keys().sorted())
      == ["show.pit", "show.txt", "tuesday.pit", "tuesday/reed.txt", "tuesday/vc.txt"]
    expect read_file("tuesday/reed.txt") == sample("scene-part-for-reed")
    expect read_file("tuesday/vc.txt") == sample("scene-part-for-vc")
  })
}

fn warnings_for(draft: Draft) -> Text {
  var text = ""
  for player, name in draft.players {
    for warning in model_warnings(draft, player) {
      text.add("pit: warning: {name} has {warning.text}\n")
    }
  }

  text
}

test "every player gets their own part, and every command's warnings" (recipe: Recipe)
    with scenarios {
  draft = recipe.draft()
  passages = random_passages(draft, recipe.seed)
  after = model_cut(draft, passages)
  if after.bars.is_empty() { return }
  expected = after.score()
  selection = Selection { passages }
  with_packed(draft.text(), warnings_for(draft), () => {
    ranges = passages.map(passage => passage.text()).join(" ")
    expect run_command("cut show.pit {ranges} -o new.pit") == CommandResult {
      stdout: cut_report(draft.score(), selection, cut.cut(draft.score(), selection)),
      stderr: warnings_for(after),
    }

    expect run_command("show new.pit") == CommandResult { stdout: writer.score_text(expected) }
    expect run_command("parts new.pit -o new") == CommandResult { stderr: warnings_for(after) }
    for player, name in after.players {
      expect read_file("new/{name}.txt") == part_text(expected, player, writer.LinkIndex(expected))
    }
  })
}

test "no command overwrites a file" with scenarios {
  with_packed(lantern_text(), () => {
    expect run_command("pack show.txt -o show.txt") == failed(2, "show.txt: it already exists")
    expect run_command("cut show.pit 2 -o show.pit") == failed(2, "show.pit: it already exists")
    expect run_command("parts show.pit -o show.pit") == failed(2, "show.pit: it already exists")
    expect run_command("show show.pit").stdout == lantern_text()
    expect read_file("show.txt") == lantern_text()
  })
}

table Writing | arguments: Str {
  pack        | "pack show.txt -o new"
  cut         | "cut show.pit 5-7 -o new"
  cut_player  | "cut show.pit 8-10 --player reed -o new"
  parts       | "parts show.pit -o new"
}

test "whatever fails, the output is whole or absent" with scenarios {
  with_packed(lantern_text(), () => check_all_or_nothing(each(Writing.all).arguments))
}

test "two commands with the same output act as if one ran after the other" with scenarios {
  with_packed(lantern_text(), () => {
    check_concurrent(each(Writing.all).arguments, each(Writing.all).arguments)
  })
}
