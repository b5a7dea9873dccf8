// What a ship is sent.
import ./chart { Change }

// A change to apply, and the numbers of the corrections that it accounts for. It has no change if
// they canceled out.
pub data Update { numbers: List<Int>, change: Change? }

// How an update's line is written.
pub type Form = full | short

// This bounds the time and memory that one fold takes. A longer queue is sent as several. Saved
// bookmarks depend on it, as progress.stet says.
pub const max_fold_size = 10_000

// How many corrections a fold may cover.
pub type FoldLimit = Int where 1 <= it <= max_fold_size

// The numbers of the corrections in one fold. Both are included.
pub data Span { first: Size, last: Size } where 1 <= first <= last

pub fn Span.size(self) -> Size { @last - @first + 1 }

// Returns the span of a new fold, for a ship that has all the corrections up to `number`.
pub fn Span.after(number: Size, limit: Int, latest: Int) -> Span {
  Span { first: number + 1, last: min(latest, number + limit) }
}

// How far a ship has got with a chart.
pub type Bookmark =
  | complete(number: Size)  // Its chart is the office's, as it was after that correction.
  | partway(span: Span, applied: Size)  // It has applied that many of a fold's updates.

// Returns where a ship is once it has applied that many of a fold's updates.
pub fn Span.bookmark_after(self, applied: Size, fold_size: Size) -> Bookmark {
  if applied == fold_size { :complete(@last) } else { :partway(self, applied) }
}

// Returns the number of the last correction that the ship's chart depends on.
pub fn Bookmark.last_number(self) -> Size {
  match self {
    :complete(number) => number
    :partway(span, _) => span.last
  }
}

// Returns how many corrections are in the fold that the ship is partway through.
pub fn Bookmark.span_size(self) -> Size {
  if self is :partway(span, _) { span.size() } else { 0 }
}

// What a chart sends next, and has to fit a ship's allowance as a whole.
pub type Portion =
  | correction(number: Size)         // That one, unfolded.
  | fold(span: Span, applied: Size)  // All of a fold's updates after that many.
