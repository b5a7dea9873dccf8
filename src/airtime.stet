// What a chart's updates take on a ship's link. The claims about quotes and allowances are stated
// in these terms, which go by the very lines that a ship would be sent.
import ./chart { Correction, Name }
import ./fold { fold }
import ./progress { behind, is_up_to_date }
import ./protocol { Delivery }
import ./seal { seal_of }
import ./update { Bookmark, Form, Portion, Span, Update }

// What can't be worked out at all, as when memory runs out, fits no allowance.
const too_many = 1 << 60

// The updates that folding this span of the log gives.
pub spec fn folded(log: [Correction], span: Span) -> [Update] {
  if span.last > log.size or span.last - span.first >= 1 << 48 { return [] }
  if fold(log[span.first - 1..span.last], span.first) returns updates { return updates }
  []
}

// The size of the line that has this update and this bookmark, with its seal and its newline.
pub spec fn line_bytes(
  log: [Correction],
  chart: Name,
  bookmark: Bookmark,
  update: Update,
  form: Form,
) -> Int {
  opaque

  claim result >= 0 and result >= protocol.lasting_size(chart, update, form)

  seal = seal_of(behind(log, bookmark)) else return too_many
  if protocol.format_delivery(Delivery { chart, bookmark, seal, update, form }) returns line {
    return line.size + 1
  }

  too_many
}

// The bytes that these updates' changes would take in any fold.
pub spec fn lasting_bytes(chart_name: Name, updates: [Update], form: Form) -> Int {
  updates.sum(update => protocol.lasting_size(chart_name, update, form))
}

// The bytes of a fold's updates, apart from the first `applied`.
pub spec fn fold_bytes(
  log: [Correction],
  chart_name: Name,
  span: Span,
  applied: Int,
  form: Form,
) -> Int {
  claim result >= 0
  decreases folded(log, span).size - applied

  updates = folded(log, span)
  if updates.size == 0 { return too_many }
  if not 0 <= applied < updates.size or applied >= 1 << 56 { return 0 }
  bookmark: Bookmark = if applied + 1 == updates.size {
    :complete(span.last)
  } else {
    :partway(span, applied + 1)
  }

  line_bytes(log, chart_name, bookmark, updates[applied], form)
    + fold_bytes(log, chart_name, span, applied + 1, form)
}

pub spec fn portion_bytes(
  log: [Correction],
  chart_name: Name,
  portion: Portion,
  form: Form,
) -> Int {
  match portion {
    :correction(number) => {
      correction = log.get(number - 1) else return 0
      update = Update { numbers: [number], change: correction.change }
      line_bytes(log, chart_name, :complete(number), update, form)
    }
    :fold(span, applied) => fold_bytes(log, chart_name, span, applied, form)
  }
}

// The bytes of what comes next from this bookmark, for a ship that gets folds of `limit`, or else
// each correction unchanged.
pub spec fn next_bytes(
  log: [Correction],
  chart_name: Name,
  from: Bookmark,
  limit: Int?,
  form: Form,
) -> Int {
  match from {
    :partway(span, applied) => fold_bytes(log, chart_name, span, applied, form)
    :complete(number) => {
      last = min(log.size, number + (limit else 1))
      if not number < last <= 1 << 56 { return 0 }
      if limit is none {
        return portion_bytes(log, chart_name, :correction(last), form)
      }

      fold_bytes(log, chart_name, Span { first: number + 1, last }, 0, form)
    }
  }
}

// What's still to be sent of the fold that this bookmark is partway through.
pub spec fn unfinished_bytes(
  log: [Correction],
  chart_name: Name,
  bookmark: Bookmark,
  form: Form,
) -> Int? {
  :partway(span, applied) = bookmark else return none
  fold_bytes(log, chart_name, span, applied, form)
}

pub spec fn has_portion(log: [Correction], portion: Portion) -> Bool {
  match portion {
    :correction(number) => 1 <= number <= log.size
    :fold(span, _) => span.last <= log.size
  }
}

// A fold's bytes are those of its next line, and of what's unfinished after that.
pub proof fn takes_a_line(
  log: [Correction],
  chart_name: Name,
  span: Span,
  applied: Size,
  update: Update,
  to: Bookmark,
  form: Form,
) {
  require folded(log, span).get(applied) == update
  require to == span.bookmark_after(applied + 1, folded(log, span).size)
  claim fold_bytes(log, chart_name, span, applied, form)
    == line_bytes(log, chart_name, to, update, form)
      + (unfinished_bytes(log, chart_name, to, form) else 0)
}

// A portion's size never changes, so it can be paid for in advance.
pub proof fn outlasts_new_corrections(
  log: [Correction],
  later: [Correction],
  chart_name: Name,
  portion: Portion,
  form: Form,
) {
  require log.is_prefix_of(later), has_portion(log, portion)
  claim portion_bytes(later, chart_name, portion, form)
    == portion_bytes(log, chart_name, portion, form)

  if portion is :fold(span, applied) {
    fold_bytes_stay(log, later, chart_name, span, applied, form)
  }
}

proof fn fold_bytes_stay(
  log: [Correction],
  later: [Correction],
  chart_name: Name,
  span: Span,
  applied: Int,
  form: Form,
) {
  require log.is_prefix_of(later), span.last <= log.size
  claim fold_bytes(later, chart_name, span, applied, form)
    == fold_bytes(log, chart_name, span, applied, form)
  decreases folded(log, span).size - applied

  prove later[span.first - 1..span.last] == log[span.first - 1..span.last]
  prove later[..span.last] == log[..span.last]

  if 0 <= applied < folded(log, span).size {
    fold_bytes_stay(log, later, chart_name, span, applied + 1, form)
  }
}

// ## Catching up

pub spec data Total { updates: Int, bytes: Int }

pub spec fn Total.is_one_line_more_than(self, other: Total, line_size: Int) -> Bool {
  @updates == other.updates + 1 and @bytes == other.bytes + line_size
}

// What's left to send from this bookmark: the rest of its fold in `rest_form`, and then folds of
// `limit` in `form`.
pub spec fn total_from(
  log: [Correction],
  chart_name: Name,
  from: Bookmark,
  rest_form: Form,
  limit: Int,
  form: Form,
) -> Total {
  match from {
    :complete(number) => total_after(log, chart_name, number, limit, form)
    :partway(span, applied) => {
      with_fold(
        log,
        chart_name,
        span,
        applied,
        rest_form,
        total_after(log, chart_name, span.last, limit, form),
      )
    }
  }
}

pub spec fn total_after(
  log: [Correction],
  chart_name: Name,
  number: Int,
  limit: Int,
  form: Form,
) -> Total {
  decreases log.size - number

  last = min(log.size, number + limit)
  if not 0 <= number < last <= 1 << 56 { return Total { updates: 0, bytes: 0 } }
  span = Span { first: number + 1, last }
  with_fold(log, chart_name, span, 0, form, total_after(log, chart_name, last, limit, form))
}

spec fn with_fold(
  log: [Correction],
  chart_name: Name,
  span: Span,
  applied: Int,
  form: Form,
  rest: Total,
) -> Total {
  Total {
    updates: folded(log, span).size - applied + rest.updates,
    bytes: fold_bytes(log, chart_name, span, applied, form) + rest.bytes,
  }
}

// Each update counts its chart's quote down, and it reaches nothing when the chart is up to date.
pub proof fn ends_at_nothing(
  log: [Correction],
  chart_name: Name,
  bookmark: Bookmark,
  rest_form: Form,
  limit: Int,
  form: Form,
) {
  require is_up_to_date(log, bookmark)
  claim total_from(log, chart_name, bookmark, rest_form, limit, form)
    == Total { updates: 0, bytes: 0 }
}
