// The command line. This is the only module that reads or writes anything.
import cli
import error
import file_trees
import io
import system
import ./cut
import ./cut_report { cut_report }
import ./parts { part_text }
import ./quick_changes { quick_changes }
import ./reader
import ./score { Score }
import ./score_file
import ./selection { Passage, Selection }
import ./writer

// Files are only ever written by calls that refuse to replace what's there.
claim never uses files except [
  files.read,
  io.save_new,
  file_trees.save_tree_with,
  file_trees.TreeWriter.add_file,
]

// One of those would replace a folder, full or empty, if it were asked to.
claim before file_trees.save_tree_with(_, options, _) {
  not options.replace_target and not options.allow_empty_target
}

// Cuts bars from a musical score, and extracts the players' parts.
type Command =
  | pack(text: cli.File, Output)  // make a binary score from text notation
  | show(score: cli.File)         // print a binary score as text, at concert pitch
  // take out bars, such as 17-32, or one player from them, and save a new score
  | cut(score: cli.File, bars: Passages, CutOptions)
  | parts(score: cli.File, Folder)  // write each player's part into a new folder

type Passages = List<Passage> where it.size > 0

data Output {
  out: cli.File,  // the new score
}

data CutOptions {
  out: cli.File,  // the new score
  player: Text?,  // cut only this player, and leave the bars in
}

data Folder {
  out: cli.File,  // the new folder
}

Command is cli.Cli
CutOptions is cli.Cli { out as "-o --out FILE", player as "--player NAME" }
Folder is cli.Cli { out as "-o --out FOLDER" }
Output is cli.Cli { out as "-o --out FILE" }

// The score, or what was asked of it, is at fault.
data Refused { message: Text }

fn load(file: cli.File) -> Score {
  contents = io.read(file.path())
  score_file.decode(contents) catch e { fail Refused { message: "{file.text()}: {e.message}" } }
}

fn warn_of_quick_changes(score: Score) {
  for player, name in score.header.players {
    for quick in quick_changes(score, player) {
      io.print_error("pit: warning: {name} has {quick.text(score)}")
    }
  }
}

fn save(score: Score, out: Path) {
  io.save_new(out, score_file.encode(score))
  warn_of_quick_changes(score)
}

fn pack(source: cli.File, out: Path) {
  text = io.read_text(source.path())
  score = reader.read_score(text) catch mistake {
    fail Refused { message: "{source.text()}:{mistake.line}: {mistake.message}" }
  }

  save(score, out)
}

fn make_cut(file: cli.File, passages: [Passage], player_name: Str?, out: Path) {
  original = load(file)
  var selection = Selection { passages }
  if player_name is some(name) {
    selection.player = original.header.players.find_where(each => each == name)
      else fail Refused { message: "{file.text()} has no player {name}" }
  }

  outcome = cut.cut(original, selection) catch e {
    fail Refused {
      message: match e {
        :no_such_bar(number) => "{file.text()} has no bar {number}"
        :nothing_left => "that would cut every bar"
      },
    }
  }

  save(outcome.score, out)
  io.write_stdout(cut_report(original, selection, outcome))
}

// The folder appears whole or not at all, so nobody can be handed a part from an older version.
fn save_parts(score: Score, out: Path) {
  options = system.TreeOptions { max_total_bytes: Size.largest(), mode: 0o666 }
  index = writer.LinkIndex(score)
  file_trees.save_tree_with(out, options, (edit folder) => {
    for player, name in score.header.players {
      folder.add_file("{name}.txt", add => add(part_text(score, player, index)))
    }
  })

  warn_of_quick_changes(score)
}

fn run(command: Command) {
  match command {
    :pack(source, options) => pack(source, options.out.path())
    :show(file) => io.with_stdout(add => add(writer.score_text(load(file))))
    :cut(file, passages, options) => make_cut(file, passages, options.player, options.out.path())
    :parts(file, options) => save_parts(load(file), options.out.path())
  }
}

fn print_failure(exit_code: u8, message: Str) -> u8 {
  io.report(exit_code, "pit: {system.unquoted_line(message)}")
}

// If an option is given twice, the last one holds, as with `-o a -o b`. But a cut of one player
// refuses any option that's given twice, whether that's --player or -o.
fn read_command() -> Command {
  command = cli.read<Command>("pit")
  is_cut_of_one_player = command is :cut(_, _, options) and options.player is not none
  if is_cut_of_one_player { refuse_repeated_options() }
  command
}

// The first reading keeps no trace of a repeat, so this reads the command line again, strictly.
fn refuse_repeated_options() { _ = cli.read<Command>("pit", reject_repeats: true) }

fn main() -> u8 {
  command = read_command() catch e { return cli.report(e) }
  run(command) catch failure {
    return match failure {
      Refused(refused) => print_failure(1, refused.message)
      io.Error(problem) => print_failure(2, problem.unquoted())
      error.Error(problem) => print_failure(2, problem.operator_message())
    }
  }

  0
}
