// Why each new correction takes at most one line's lasting bytes off a fold.
part of price

import ../chart { Correction }
import ../fold { is_net_update, numbers_for }
import ../meaning { Chart, after_corrections, after_updates, charted, is_log, times_changed }
import ../update { Update }

spec fn corrects(queue: [Correction], name: Name) -> Bool {
  any correction in queue { correction.change.feature == name }
}

proof fn others_leave_it_alone(
  start: Chart,
  queue: [Correction],
  size: Int,
  first: Int,
  name: Name,
) {
  require 0 <= size <= queue.size
  require every at in size..queue.size { queue[at].change.feature != name }
  claim after_corrections(start, queue).get(name)
    == after_corrections(start, queue[..size]).get(name)
  claim numbers_for(queue, first, name) == numbers_for(queue[..size], first, name)

  if size < queue.size {
    others_leave_it_alone(start, queue[..queue.size - 1], size, first, name)
  }
}

// This gathers what `fold` claims, for a fold that can be worked out.
proof fn is_a_fold(log: [Correction], span: Span) {
  spec start = charted(log[..span.first - 1])
  spec queue = log[span.first - 1..span.last]
  spec updates = folded(log, span)

  require is_log(log), span.last <= log.size, updates.size > 0

  claim every name: Name { times_changed(updates, name) <= 1 }
  claim every update in updates { is_net_update(update, queue, span.first, start) }
  claim every name: Name {
    after_updates(start, updates).get(name) == after_corrections(start, queue).get(name)
  }

  meaning.slice_is_history(log, span.first - 1, span.last)
}

proof fn keeps_its_update(log: [Correction], span: Span, later: Span, update: Update, name: Name) {
  require is_log(log), span.first == later.first, span.last <= later.last <= log.size
  require folded(log, span).has(update), folded(log, later).size > 0
  require update.change?.feature == name, not corrects(log[span.last..later.last], name)
  claim folded(log, later).has(update)

  spec start = charted(log[..span.first - 1])
  spec queue = log[span.first - 1..later.last]
  spec size = span.last - span.first + 1
  spec updates = folded(log, later)
  is_a_fold(log, span)
  is_a_fold(log, later)
  others_leave_it_alone(start, queue, size, span.first, name)

  // The feature still changes, so the later fold has to have an update for it.
  if updates.find_where(it => it.change?.feature == name) is none {
    meaning.is_left_alone(start, updates, name, 0, updates.size)
  }
}

// Each of the earlier updates is one of the later ones, or has a new correction of its own.
proof fn loses_a_line_each(price: Price, earlier: [Update], later: [Update], new: [Correction]) {
  require every name: Name { times_changed(earlier, name) <= 1 }
  require every update in earlier {
    lasting_size(price.chart, update, price.form) <= price.cost.longest
  }

  require every update in earlier {
    if update.change is some(change) { later.has(update) or corrects(new, change.feature) }
  }

  decreases earlier.size
  claim lasting_bytes(price.chart, earlier, price.form)
    <= lasting_bytes(price.chart, later, price.form) + new.size * price.cost.longest

  if earlier.last() is some(last) {
    spec rest = earlier[..earlier.size - 1]
    if last.change is some(change) {
      if later.find(last) is some(at) {
        loses_a_line_each(price, rest, later[..at] + later[at + 1..], new)
      } else if new.find_where(it => it.change.feature == change.feature) is some(at) {
        loses_a_line_each(price, rest, later, new[..at] + new[at + 1..])
      }
    } else {
      loses_a_line_each(price, rest, later, new)
    }
  }
}

proof fn takes_its_lasting_bytes(
  log: [Correction],
  chart_name: Name,
  span: Span,
  applied: Int,
  form: Form,
) {
  spec updates = folded(log, span)

  require 0 <= applied <= updates.size
  decreases updates.size - applied

  claim fold_bytes(log, chart_name, span, applied, form)
    >= lasting_bytes(chart_name, updates[applied..], form)

  if applied < updates.size {
    takes_its_lasting_bytes(log, chart_name, span, applied + 1, form)
  }
}

proof fn falls_a_line_each(price: Price, state: State, span: Span, later: Span) {
  spec log = state.log(price.chart)

  require state.is_valid(), price.is_from(state), price.portion == :fold(span, 0)
  require span.first == later.first, span.last <= later.last <= log.size

  claim fold_bytes(log, price.chart, later, 0, price.form)
    >= price.cost.lasting - (later.last - span.last) * price.cost.longest

  spec new = log[span.last..later.last]
  if folded(log, later).size > 0 and folded(log, span).size > 0 {
    is_a_fold(log, span)
    prove every update in folded(log, span) {
      if update.change is some(change) {
        folded(log, later).has(update) or corrects(new, change.feature)
      }
    } by {
      if update.change is some(it) and not corrects(new, it.feature) {
        keeps_its_update(log, span, later, update, it.feature)
      }
    }

    loses_a_line_each(price, folded(log, span), folded(log, later), new)

    // The later fold's lines take at least their lasting bytes.
    takes_its_lasting_bytes(log, price.chart, later, 0, price.form)
  }
}
