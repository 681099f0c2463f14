// What the copyist asks a cut to take.
import ./bar { BarNumber, parse_bar_number }

// A cut takes the bars in `passages`, which may overlap and come in any order. But if there's a
// `player`, the bars stay, and only that player's voices in them go.
pub data Selection { passages: List<Passage>, player: Size? = none }

pub fn Selection.names(self, number: BarNumber) -> Bool {
  @passages.any(passage => passage.first <= number <= passage.last)
}

pub fn Selection.takes_bar(self, number: BarNumber) -> Bool { @player is none and @names(number) }

// Returns the player, if any, who loses their voices in a bar that stays.
pub fn Selection.silenced_in(self, number: BarNumber) -> Size? {
  if @player is not none and @names(number) { @player } else { none }
}

// The bars with these numbers and all those between.
pub data Passage { first: BarNumber, last: BarNumber } where first <= last

pub Passage is Shown, FromText {
  misfit = "must be a bar number, or a range such as 17-32"

  fn text(self) -> Text { "{@first}-{@last}" }

  fn read(text: Str) -> Passage? {
    (start, end) = text.cut('-')
    first = try parse_bar_number(start)
    last = try parse_bar_number(end else start)
    if first <= last { Passage { first, last } } else { none }
  }
}
