// Facts about the terms in meaning.stet, which hold whatever the code does.
part of meaning

proof fn history_stays_whole(start: Chart, queue: [Correction]) {
  require is_history(start, queue)
  claim is_whole(after_corrections(start, queue))

  if queue.size > 0 { history_stays_whole(start, queue[..queue.size - 1]) }
}

proof fn prefix_is_log(log: [Correction], size: Int) {
  require is_log(log), 0 <= size <= log.size
  claim is_log(log[..size])

  if size < log.size { prefix_is_log(log[..log.size - 1], size) }
}

// Any part of a log is a queue that the office could have published, on the chart as it then was.
pub proof fn slice_is_history(log: [Correction], from: Int, to: Int) {
  require is_log(log), 0 <= from <= to <= log.size
  decreases to
  claim is_history(charted(log[..from]), log[from..to])
  claim identical(after_corrections(charted(log[..from]), log[from..to]), charted(log[..to]))

  prefix_is_log(log, to)
  if from == to {
    history_stays_whole(blank(), log[..to])
  } else {
    slice_is_history(log, from, to - 1)
  }
}

pub proof fn fits_at(start: Chart, updates: [Update], at: Int) {
  require all_fit(start, updates), 0 <= at < updates.size
  claim can_apply(after_updates(start, updates[..at]), updates[at])

  if at < updates.size - 1 { fits_at(start, updates[..updates.size - 1], at) }
}

// A feature stays as it is over a run of updates that are to others.
pub proof fn is_left_alone(start: Chart, updates: [Update], name: Name, from: Int, to: Int) {
  require 0 <= from <= to <= updates.size
  require every at in from..to { updates[at].change?.feature != name }
  decreases to
  claim after_updates(start, updates[..to]).get(name)
    == after_updates(start, updates[..from]).get(name)

  if from < to { is_left_alone(start, updates, name, from, to - 1) }
}

// An update does the same to two charts that have the same features.
pub proof fn acts_alike(one: Chart, other: Chart, update: Update) {
  require every name: Name { one.get(name) == other.get(name) }
  require can_apply(one, update)
  claim can_apply(other, update)
  claim every name: Name {
    updated(one, update).get(name) == updated(other, update).get(name)
  }
}

pub proof fn is_listed_only_at(updates: [Update], number: Int, at: Int) {
  require every i, update in updates { i == at or update.numbers.count_of(number) == 0 }
  claim times_listed(updates, number)
    == if updates.get(at) is some(update) { update.numbers.count_of(number) } else { 0 }

  if updates.size > 0 { is_listed_only_at(updates[..updates.size - 1], number, at) }
}
