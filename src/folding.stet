// The order of a fold's updates, which is what gives a partway bookmark its meaning.
//
// **Ships have saved bookmarks that depend on this file.** If a proof about it fails after an edit
// to the fold, don't change the order here to match. Another order needs a new form of bookmark.
import ./chart { Correction, Name }
import ./meaning { Chart, after_corrections }
import ./update { Update }

// A queue that's being folded, and the chart that it starts from.
pub spec data Folding { start: Chart, queue: List<Correction>, first_number: Int }

pub spec fn Folding.end(self) -> Chart { after_corrections(@start, @queue) }
pub spec fn Folding.is_undone(self, name: Name) -> Bool { @end().get(name) == @start.get(name) }

// The features that change, one for each update. Those that stay on the chart come first.
pub spec fn Folding.order(self) -> [Name] { @kept(@queue.size) + @removed(@queue.size) }

// One last update follows those, if any corrections cancel out.
pub spec fn Folding.size(self) -> Int {
  @order().size + if any it in @queue { @is_undone(it.change.feature) } { 1 } else { 0 }
}

// The features that change and stay, whose places are below the limit, in the order of those.
pub spec fn Folding.kept(self, limit: Int) -> [Name] {
  if not 0 < limit <= @queue.size { return [] }
  name = @queue[limit - 1].change.feature
  is_due = place_of(@queue, name) == limit - 1 and @end().has(name) and not @is_undone(name)
  if is_due { @kept(limit - 1) + [name] } else { @kept(limit - 1) }
}

// The features that go, and were first removed below the limit, in the order that they were.
pub spec fn Folding.removed(self, limit: Int) -> [Name] {
  if not 0 < limit <= @queue.size { return [] }
  name = @queue[limit - 1].change.feature
  is_due = first_removal_of(@queue, name) == limit - 1 and @start.has(name) and not @end().has(name)
  if is_due { @removed(limit - 1) + [name] } else { @removed(limit - 1) }
}

// Where a feature was last added, or else where it was first corrected.
pub spec fn place_of(queue: [Correction], name: Name) -> Int? {
  queue.find_last_where(it => it.change.feature == name and it.change.action is :add(_))
    else queue.find_where(it => it.change.feature == name)
}

pub spec fn first_removal_of(queue: [Correction], name: Name) -> Int? {
  queue.find_where(it => it.change.feature == name and it.change.action is :remove)
}

pub spec fn Folding.is_in_order(self, updates: [Update]) -> Bool {
  updates.size == @size()
    and every at, update in updates { update.change?.feature == @order().get(at) }
}
