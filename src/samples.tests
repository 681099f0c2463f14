// Scores for the tests that are written by hand. drafts.tests has the generated ones.
import ./reader
import ./score { Score }

const lantern_bytes: [u8] = embed "../examples/lantern.txt"

pub fn lantern_text() -> Text { lantern_bytes.utf8_lossy() }

pub fn score_of(text: Str) -> Score {
  reader.read_score(text) catch mistake { panic("line {mistake.line}: {mistake.message}") }
}
