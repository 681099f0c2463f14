// Scores for the tests that are written by hand. drafts.tests has the generated ones.
import ./bar { BarNumber }
import ./reader
import ./score { Score }
import ./selection { Passage, Selection }
import ./writer

const examples = embed "../examples/"
const test_scores = embed "../test/scores/"

// Returns the score or the part in NAME.txt, from examples/ or test/scores/.
pub fn sample(name: Str) -> Text {
  (_, contents) = examples.first_where(((file, _)) => file == "{name}.txt")
    else test_scores.first_where(((file, _)) => file == "{name}.txt")
    else panic("there's no sample named {name}")
  contents.utf8_lossy()
}

pub fn lantern_text() -> Text { sample("lantern") }

// The positions of some of the band's players.
pub const tpt = 0
pub const reed = 3
pub const low = 4

// Writes a small score for one band. Semicolons separate the lines of `music`, which begins in
// bar 1. `opening` is the rest of that bar's heading, and by default a bar lasts 2s.
pub fn band_text(music: Str, opening: Str = "meter 2/4 key 0 tempo 4=60") -> Text {
  """
    title Band
    instrument trumpet sounds C4 needs 1s mute 3s
    instrument flugel sounds C4 needs 2s mute 5s
    instrument violin sounds C4 needs 0s
    instrument flute sounds C4 needs 3s
    instrument clarinet sounds Bb3 needs 5s
    instrument oboe sounds C4 needs 4s
    instrument horn sounds C4 needs 7s mute 1s
    instrument tuba sounds C4 needs 3s mute 6s
    player tpt on trumpet
    player flg on flugel
    player vln on violin
    player reed on clarinet
    player low on horn

    bar 1 {opening}
    {music.replace("; ", "\n")}
    """
}

// Returns what `show` prints after the first bar's heading, with semicolons between the lines.
pub fn music_of(music: Score) -> Text {
  lines = writer.score_text(music).lines().map(line => "{line.trim()}").filter(line => line != "")
  lines[
    (lines.find_where(line => line.starts_with("bar ")) else panic("a score has a bar")) + 1..
  ].join("; ")
}

// Selects one passage, for everybody or for one player.
pub fn bars(first: BarNumber, last: BarNumber, player: Size? = none) -> Selection {
  Selection { passages: [Passage { first, last }], player }
}

pub fn score_of(text: Str) -> Score {
  reader.read_score(text) catch mistake { panic("line {mistake.line}: {mistake.message}") }
}
