// What a chart's updates take on a ship's link. The claims about quotes and allowances are stated
// in these terms, which go by the very lines that a ship would be sent.
import ./chart { Correction, Name }
import ./feed { Delivery }
import ./fold { fold }
import ./progress { behind, is_up_to_date }
import ./protocol
import ./seal { seal_of }
import ./update { Bookmark, Portion, Span, Update }

// The updates that folding this span of the log gives.
pub spec fn folded(log: [Correction], span: Span) -> [Update] {
  if span.last > log.size or span.last - span.first >= 1 << 48 { return [] }
  if fold(log[span.first - 1..span.last], span.first) returns updates { return updates }
  []
}

// The size of the line that has this update and this bookmark, with its seal and its newline.
pub spec fn line_bytes(log: [Correction], chart: Name, bookmark: Bookmark, update: Update) -> Int {
  opaque

  claim result >= 0

  seal = seal_of(behind(log, bookmark)) else return 0
  if protocol.format_delivery(Delivery { chart, bookmark, seal, update }) returns line {
    return line.size + 1
  }

  0
}

// The bytes of a fold's updates, apart from the first `applied`.
pub spec fn fold_bytes(log: [Correction], chart_name: Name, span: Span, applied: Int) -> Int {
  claim result >= 0
  decreases folded(log, span).size - applied

  updates = folded(log, span)
  if not 0 <= applied < updates.size or applied >= 1 << 56 { return 0 }
  bookmark: Bookmark = if applied + 1 == updates.size {
    :complete(span.last)
  } else {
    :partway(span, applied + 1)
  }

  line_bytes(log, chart_name, bookmark, updates[applied])
    + fold_bytes(log, chart_name, span, applied + 1)
}

pub spec fn portion_bytes(log: [Correction], chart_name: Name, portion: Portion) -> Int {
  match portion {
    :correction(number) => {
      correction = log.get(number - 1) else return 0
      update = Update { numbers: [number], change: correction.change }
      line_bytes(log, chart_name, :complete(number), update)
    }
    :fold(span, applied) => fold_bytes(log, chart_name, span, applied)
  }
}

// The bytes of what comes next from this bookmark, for a ship that gets folds of `limit`, or else
// each correction unchanged.
pub spec fn next_bytes(log: [Correction], chart_name: Name, from: Bookmark, limit: Int?) -> Int {
  match from {
    :partway(span, applied) => fold_bytes(log, chart_name, span, applied)
    :complete(number) => {
      last = min(log.size, number + (limit else 1))
      if not number < last <= 1 << 56 { return 0 }
      if limit is none { return portion_bytes(log, chart_name, :correction(last)) }
      fold_bytes(log, chart_name, Span { first: number + 1, last }, 0)
    }
  }
}

// What's still to be sent of the fold that this bookmark is partway through.
pub spec fn unfinished_bytes(log: [Correction], chart_name: Name, bookmark: Bookmark) -> Int? {
  :partway(span, applied) = bookmark else return none
  fold_bytes(log, chart_name, span, applied)
}

pub spec fn has_portion(log: [Correction], portion: Portion) -> Bool {
  match portion {
    :correction(number) => 1 <= number <= log.size
    :fold(span, _) => span.last <= log.size
  }
}

// A fold's bytes are those of its next line, and of what's unfinished after that.
pub proof fn takes_a_line(
  log: [Correction],
  chart_name: Name,
  span: Span,
  applied: Size,
  update: Update,
  to: Bookmark,
) {
  require folded(log, span).get(applied) == update
  require to == span.bookmark_after(applied + 1, folded(log, span).size)
  claim fold_bytes(log, chart_name, span, applied)
    == line_bytes(log, chart_name, to, update) + (unfinished_bytes(log, chart_name, to) else 0)
}

// A portion's size never changes, so it can be paid for in advance.
pub proof fn outlasts_new_corrections(
  log: [Correction],
  later: [Correction],
  chart_name: Name,
  portion: Portion,
) {
  require log.is_prefix_of(later), has_portion(log, portion)
  claim portion_bytes(later, chart_name, portion) == portion_bytes(log, chart_name, portion)

  if portion is :fold(span, applied) { fold_bytes_stay(log, later, chart_name, span, applied) }
}

proof fn fold_bytes_stay(
  log: [Correction],
  later: [Correction],
  chart_name: Name,
  span: Span,
  applied: Int,
) {
  require log.is_prefix_of(later), span.last <= log.size
  claim fold_bytes(later, chart_name, span, applied) == fold_bytes(log, chart_name, span, applied)
  decreases folded(log, span).size - applied

  prove later[span.first - 1..span.last] == log[span.first - 1..span.last]
  prove later[..span.last] == log[..span.last]

  if 0 <= applied < folded(log, span).size {
    fold_bytes_stay(log, later, chart_name, span, applied + 1)
  }
}

// ## Catching up

pub spec data Total { updates: Int, bytes: Int }

// What's left to send from this bookmark: the rest of its fold, and then folds of `limit`.
pub spec fn total_from(log: [Correction], chart_name: Name, from: Bookmark, limit: Int) -> Total {
  match from {
    :complete(number) => total_after(log, chart_name, number, limit)
    :partway(span, applied) => {
      with_fold(log, chart_name, span, applied, total_after(log, chart_name, span.last, limit))
    }
  }
}

pub spec fn total_after(log: [Correction], chart_name: Name, number: Int, limit: Int) -> Total {
  decreases log.size - number

  last = min(log.size, number + limit)
  if not 0 <= number < last <= 1 << 56 { return Total { updates: 0, bytes: 0 } }
  span = Span { first: number + 1, last }
  with_fold(log, chart_name, span, 0, total_after(log, chart_name, last, limit))
}

spec fn with_fold(
  log: [Correction],
  chart_name: Name,
  span: Span,
  applied: Int,
  rest: Total,
) -> Total {
  Total {
    updates: folded(log, span).size - applied + rest.updates,
    bytes: fold_bytes(log, chart_name, span, applied) + rest.bytes,
  }
}

// Each update counts its chart's quote down, and it reaches nothing when the chart is up to date.
pub proof fn ends_at_nothing(log: [Correction], chart_name: Name, bookmark: Bookmark, limit: Int) {
  require is_up_to_date(log, bookmark)
  claim total_from(log, chart_name, bookmark, limit) == Total { updates: 0, bytes: 0 }
}
