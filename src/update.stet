// What a ship is sent.
import ./chart { Change }

// A change to apply, and the numbers of the corrections that it accounts for. It has no change if
// they canceled out.
pub data Update { numbers: List<Int>, change: Change? }

// The numbers of the corrections in one fold. Both are included.
pub data Span { first: Size, last: Size } where 1 <= first <= last

// How far a ship has got with a chart.
pub type Bookmark =
  | complete(number: Size)  // Its chart is the office's, as it was after that correction.
  | partway(span: Span, applied: Size)  // It has applied that many of a fold's updates.

// Returns the number of the last correction that the ship's chart depends on.
pub fn Bookmark.last_number(self) -> Size {
  match self {
    :complete(number) => number
    :partway(span, _) => span.last
  }
}
