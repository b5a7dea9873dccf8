// What corrections and updates do to a chart. The claims about folding are stated in these terms,
// which share no logic with the code that they judge.
part proofs/meaning

import ./chart { Change, Correction, Feature, Name }
import ./update { Update }

pub type Chart = SpecMap<Name, Feature>

// Every feature that's referred to is on the chart.
pub spec fn is_whole(chart: Chart) -> Bool {
  every name: Name {
    if chart.get(name) is some(feature) {
      every reference in feature.references { chart.has(reference) }
    }
  }
}

pub spec fn refers_to(chart: Chart, from: Name, to: Name) -> Bool {
  chart.get(from) is some(feature) and feature.references.has(to)
}

// The change finds everything that it depends on, and takes away nothing that's still needed.
pub spec fn fits(chart: Chart, change: Change) -> Bool {
  name = change.feature
  match change.action {
    :add(feature) => not chart.has(name) and every it in feature.references { chart.has(it) }
    :replace(feature) => chart.has(name) and every it in feature.references { chart.has(it) }
    :move(_) | :alter(_) => chart.has(name)
    :remove => chart.has(name) and every other: Name { not refers_to(chart, other, name) }
  }
}

pub spec fn changed(chart: Chart, change: Change) -> Chart {
  name = change.feature
  match change.action {
    :add(feature) | :replace(feature) => chart.with_entry(name, feature)
    :move(position) => {
      feature = chart.get(name) else return chart
      chart.with_entry(name, Feature { ..feature, position })
    }
    :alter(description) => {
      feature = chart.get(name) else return chart
      chart.with_entry(name, Feature { ..feature, description })
    }
    :remove => chart.without(name)
  }
}

pub spec fn can_apply(chart: Chart, update: Update) -> Bool {
  if update.change is some(change) { fits(chart, change) } else { true }
}

pub spec fn updated(chart: Chart, update: Update) -> Chart {
  if update.change is some(change) { changed(chart, change) } else { chart }
}

pub spec fn after_corrections(chart: Chart, queue: [Correction]) -> Chart {
  last = queue.last() else return chart
  changed(after_corrections(chart, queue[..queue.size - 1]), last.change)
}

pub spec fn after_updates(chart: Chart, updates: [Update]) -> Chart {
  last = updates.last() else return chart
  updated(after_updates(chart, updates[..updates.size - 1]), last)
}

// The office could have published this queue, starting from this chart.
pub spec fn is_history(chart: Chart, queue: [Correction]) -> Bool {
  last = queue.last() else return is_whole(chart)
  earlier = queue[..queue.size - 1]
  before = after_corrections(chart, earlier)
  is_history(chart, earlier)
    and fits(before, last.change)
    and last.change.action is not :replace(_)
    and last.before == before.get(last.change.feature)
}

pub spec fn blank() -> Chart { SpecMap<Name, Feature>() }

// A log is all of a chart's corrections, from number 1 on.
pub spec fn is_log(log: [Correction]) -> Bool { is_history(blank(), log) }
pub spec fn charted(log: [Correction]) -> Chart { after_corrections(blank(), log) }

// Each update fits the chart as the ones before it leave it.
pub spec fn all_fit(chart: Chart, updates: [Update]) -> Bool {
  last = updates.last() else return true
  earlier = updates[..updates.size - 1]
  all_fit(chart, earlier) and can_apply(after_updates(chart, earlier), last)
}

// **No loose ends.** While updates fit, the chart never shows a feature without one that it refers
// to.
pub proof fn stays_whole(start: Chart, updates: [Update], count: Int) {
  require is_whole(start), all_fit(start, updates), 0 <= count <= updates.size
  claim is_whole(after_updates(start, updates[..count]))
}

pub spec fn times_listed(updates: [Update], number: Int) -> Int {
  updates.sum(update => update.numbers.count_of(number))
}

pub spec fn times_changed(updates: [Update], name: Name) -> Int {
  updates.count(update => update.change is some(change) and change.feature == name)
}

// The feature that a number's correction is to, if the queue has that number.
pub spec fn feature_of(queue: [Correction], first_number: Int, number: Int) -> Name? {
  queue.get(number - first_number)?.change.feature
}

// The update's numbers are of corrections to the feature that it changes. They cancel out exactly
// when the queue leaves their feature as it was.
pub spec fn is_truthful(
  update: Update,
  queue: [Correction],
  first_number: Int,
  start: Chart,
) -> Bool {
  every number in update.numbers {
    feature_of(queue, first_number, number) is some(name) and {
      is_undone = after_corrections(start, queue).get(name) == start.get(name)
      if update.change is some(change) {
        change.feature == name and not is_undone
      } else {
        is_undone
      }
    }
  }
}

// If the update has a change and lists just one number, it's that correction as it was published.
pub spec fn is_original_if_alone(update: Update, queue: [Correction], first_number: Int) -> Bool {
  if update.change is some(change) and update.numbers.size == 1 {
    queue.get(update.numbers[0] - first_number)?.change == change
  } else {
    true
  }
}
