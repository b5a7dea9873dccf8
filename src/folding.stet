// The order of a fold's updates, which is what gives a partway bookmark its meaning.
//
// **Ships have saved bookmarks that depend on this file.** If a proof about it fails after an edit
// to the fold, don't change the order here to match. Another order needs a new form of bookmark.
part proofs/folding

import ./chart { Correction, Name }
import ./meaning {
  Chart, after_corrections, after_updates, all_fit, can_apply, feature_of, is_original_if_alone,
  is_truthful, times_changed, times_listed, updated,
}
import ./update { Update }

// A queue that's being folded, and the chart that it starts from.
pub spec data Folding { start: Chart, queue: List<Correction>, first_number: Int }

pub spec fn Folding.end(self) -> Chart { after_corrections(@start, @queue) }
pub spec fn Folding.is_undone(self, name: Name) -> Bool { @end().get(name) == @start.get(name) }

// The features that change, one for each update. Those that stay on the chart come first.
pub spec fn Folding.order(self) -> [Name] { @kept(@queue.size) + @removed(@queue.size) }

// One last update follows those, if any corrections cancel out.
pub spec fn Folding.size(self) -> Int {
  @order().size + if any it in @queue { @is_undone(it.change.feature) } { 1 } else { 0 }
}

// The features that change and stay, whose places are below the limit, in the order of those.
pub spec fn Folding.kept(self, limit: Int) -> [Name] {
  if not 0 < limit <= @queue.size { return [] }
  name = @queue[limit - 1].change.feature
  is_due = place_of(@queue, name) == limit - 1 and @end().has(name) and not @is_undone(name)
  if is_due { @kept(limit - 1) + [name] } else { @kept(limit - 1) }
}

// The features that go, and were first removed below the limit, in the order that they were.
pub spec fn Folding.removed(self, limit: Int) -> [Name] {
  if not 0 < limit <= @queue.size { return [] }
  name = @queue[limit - 1].change.feature
  is_due = first_removal_of(@queue, name) == limit - 1 and @start.has(name) and not @end().has(name)
  if is_due { @removed(limit - 1) + [name] } else { @removed(limit - 1) }
}

// Where a feature was last added, or else where it was first corrected.
pub spec fn place_of(queue: [Correction], name: Name) -> Int? {
  queue.find_last_where(it => it.change.feature == name and it.change.action is :add(_))
    else queue.find_where(it => it.change.feature == name)
}

pub spec fn first_removal_of(queue: [Correction], name: Name) -> Int? {
  queue.find_where(it => it.change.feature == name and it.change.action is :remove)
}

pub spec fn Folding.is_in_order(self, updates: [Update]) -> Bool {
  updates.size == @size()
    and every at, update in updates { update.change?.feature == @order().get(at) }
}

// ## Partway through

// The index of the update that brings a feature up to date, and lists its corrections' numbers.
pub spec fn Folding.turn(self, name: Name) -> Int { @order().find(name) else (@size() - 1) }

// It's the chart of a ship that has applied that many updates.
pub spec fn Folding.shows(self, chart: Chart, applied: Int) -> Bool {
  every name: Name {
    chart.get(name) == if @turn(name) < applied { @end().get(name) } else { @start.get(name) }
  }
}

// The index of the update that lists a number, if the queue has that number.
pub spec fn Folding.turn_of_number(self, number: Int) -> Int? {
  name = feature_of(@queue, @first_number, number) else return none
  @turn(name)
}

// The update is the one at this index: it's about the right feature, takes the chart one step on,
// and lists the right numbers.
pub spec fn Folding.has_update(self, at: Int, update: Update) -> Bool {
  opaque
  0 <= at < @size()
    and update.change?.feature == @order().get(at)
    and (every chart: Chart {
      if @shows(chart, at) {
        can_apply(chart, update) and @shows(updated(chart, update), at + 1)
      }
    })
    and (every number: Int {
      update.numbers.count_of(number) == if @turn_of_number(number) == at { 1 } else { 0 }
    })
    and update.numbers.size >= 1
    and is_truthful(update, @queue, @first_number, @start)
    and is_original_if_alone(update, @queue, @first_number)
}

pub spec fn Folding.has_updates(self, updates: [Update]) -> Bool {
  updates.size == @size() and every at, update in updates { @has_update(at, update) }
}
