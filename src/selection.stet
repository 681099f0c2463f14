// What the copyist asks a cut to take.
import ./bar { BarNumber, parse_bar_number }

// The bars with these numbers and all those between.
pub data Passage { first: BarNumber, last: BarNumber } where first <= last

pub Passage is Shown, FromText {
  misfit = "must be a bar number, or a range such as 17-32"

  fn text(self) -> Text { "{@first}-{@last}" }

  fn read(text: Str) -> Passage? {
    (start, end) = text.cut('-')
    first = try parse_bar_number(start)
    last = try parse_bar_number(end else start)
    if first <= last { Passage { first, last } } else { none }
  }
}

pub fn is_cut(passages: [Passage], number: BarNumber) -> Bool {
  passages.any(passage => passage.first <= number <= passage.last)
}
