// These tests run the real main on a simulated machine.
import server/scenarios {
  CommandResult, check_all_or_nothing, check_concurrent, read_file, run_command, write_file,
}
import ./drafts { Draft, Recipe }
import ./previews { model_cut, model_warnings, random_passages }
import ./samples { lantern_text }

// Starts with the example in show.txt and show.pit.
fn with_tool(scene: fn()) {
  scenarios.run(main, autostart: false, files: [("show.txt", lantern_text())], () => {
    expect run_command("pack show.txt -o show.pit") == CommandResult {}
    scene()
  })
}

fn failed(exit_code: Int, message: Str) -> CommandResult {
  CommandResult { exit_code, stderr: "pit: {message}\n" }
}

test "show prints what was packed" with scenarios {
  with_tool(() => {
    expect run_command("show show.pit") == CommandResult { stdout: lantern_text() }
  })
}

test "a wrong score exits with 1, and a wrong file or option with 2" with scenarios {
  with_tool(() => {
    write_file("short.txt", lantern_text().replace("2.:B4", "2:B4"))
    expect run_command("pack short.txt -o x")
      == failed(1, "short.txt:44: the voice lasts 1/2, but the bar is 3/4")
    expect read_file("x") is none
    expect run_command("show show.txt") == failed(1, "show.txt: it isn't a binary score")
    expect run_command("show x") == failed(2, "x: no such file or folder")
    expect run_command("pack show.txt").exit_code == 2
    expect run_command("--help").stdout.contains("usage")
  })
}

test "cut saves a score in which the lost changes are restated" with scenarios {
  with_tool(() => {
    result = run_command("cut show.pit 5-7 10 -o new.pit")
    expect result.exit_code == 0 and result.stdout.starts_with("cut 4 of 12 bars\n")
    expect run_command("show new.pit").stdout.ends_with("""
      bar 4
        horn: 2:r 2:D4~
        keys: 2:G4+C5 2:A4+D5)

      bar 8 meter 3/4 key 2#
        switch reed to clarinet
        reed: 4:D4( 4.:F#4 8:A4)
        horn: 2:D4 4:r

      bar 9
        reed: 2.:B4

      bar 11 mark C
        reed: 2.:D5~

      bar 12
        reed: 2.:D5

      """)
  })
}

test "a cut that makes no sense saves nothing" with scenarios {
  with_tool(() => {
    expect run_command("cut show.pit 5-13 -o x") == failed(1, "show.pit has no bar 13")
    expect run_command("cut show.pit 1-12 -o x") == failed(1, "that would cut every bar")
    expect run_command(
      "cut show.pit {each("", "7-5", "B", "5-", "1-2-3", "4294967296")} -o x"
    ).exit_code == 2
    expect read_file("x") is none
  })
}

test "parts writes a file for each player" with scenarios {
  with_tool(() => {
    expect run_command("parts show.pit -o monday") == CommandResult {}
    for name in ["reed", "horn", "keys"] {
      expect (try read_file("monday/{name}.txt")).contains("Part for {name},")
    }

    write_file("monday/reed.txt", "pencilled in")
    expect run_command("parts show.pit -o monday") == failed(2, "monday: it already exists")
    expect read_file("monday/reed.txt") == "pencilled in"
  })
}

test "a switch that a cut has rushed is warned of, and marked in the part" with scenarios {
  with_tool(() => {
    problem = "only 4.5s between flute in bar 2 and clarinet in bar 8, which needs 5s\n"
    warning = "pit: warning: reed has {problem}"
    result = run_command("cut show.pit 5-7 -o new.pit")
    expect result.exit_code == 0 and result.stderr == warning
    expect run_command("parts new.pit -o new") == CommandResult { stderr: warning }
    expect (try read_file("new/reed.txt")).contains(
      "switch to clarinet, key 1#\n      QUICK: {problem}"
    )
    expect run_command("cut show.pit 6-7 -o relaxed.pit").stderr == ""
  })
}

fn warnings_for(draft: Draft) -> Text {
  var text = ""
  for player, name in draft.players {
    for warning in model_warnings(draft, player) {
      text.add("pit: warning: {name} has {warning.text}\n")
    }
  }

  text
}

test "every player gets their own part, and every command's warnings" (recipe: Recipe)
    with scenarios {
  draft = recipe.draft()
  passages = random_passages(draft, recipe.seed)
  after = model_cut(draft, passages)
  if after.bars.is_empty() { return }
  expected = after.score()
  scenarios.run(main, autostart: false, files: [("old.txt", draft.text())], () => {
    expect run_command("pack old.txt -o old.pit") == CommandResult { stderr: warnings_for(draft) }
    ranges = passages.map(passage => passage.text()).join(" ")
    expect run_command("cut old.pit {ranges} -o new.pit") == CommandResult {
      stdout: cut_report(draft.score(), passages, cut.cut(draft.score(), passages)),
      stderr: warnings_for(after),
    }

    expect run_command("show new.pit") == CommandResult { stdout: writer.score_text(expected) }
    expect run_command("parts new.pit -o new") == CommandResult { stderr: warnings_for(after) }
    for player, name in after.players {
      expect read_file("new/{name}.txt") == part_text(expected, player, writer.LinkIndex(expected))
    }
  })
}

test "no command overwrites a file" with scenarios {
  with_tool(() => {
    expect run_command("pack show.txt -o show.txt") == failed(2, "show.txt: it already exists")
    expect run_command("cut show.pit 2 -o show.pit") == failed(2, "show.pit: it already exists")
    expect run_command("parts show.pit -o show.pit") == failed(2, "show.pit: it already exists")
    expect run_command("show show.pit").stdout == lantern_text()
    expect read_file("show.txt") == lantern_text()
  })
}

table Writing | arguments: Str {
  pack        | "pack show.txt -o new"
  cut         | "cut show.pit 5-7 -o new"
  parts       | "parts show.pit -o new"
}

test "whatever fails, the output is whole or absent" with scenarios {
  with_tool(() => check_all_or_nothing(each(Writing.all).arguments))
}

test "two commands with the same output act as if one ran after the other" with scenarios {
  with_tool(() => check_concurrent(each(Writing.all).arguments, each(Writing.all).arguments))
}
