// Folds a chart's queue of corrections into a shorter equivalent.
//
// All the corrections to one feature become one update, or cancel out if they leave it as it was.
// The order that's safe for references can be read off the queue, because the office had to add a
// feature after those that it refers to, and remove it before them:
// 1. Features that stay on the chart go first, in the order that they were last added.
// 2. Removals follow, in the order that those features were first removed.
// 3. One last update lists the corrections that canceled out.
//
// Ships keep bookmarks that count a fold's updates, so a later release has to keep this order, or
// else use a new form of bookmark. folding.stet pins it.
part proofs/fold

import ./chart { Action, Change, Correction, Feature, Name }
import ./folding { Folding, each_takes_its_turn, first_removal_of, place_of }
import ./meaning {
  Chart, after_corrections, after_updates, all_fit, changed, fits, is_history, feature_of,
  is_original_if_alone, is_truthful, times_listed, times_changed, is_whole, refers_to,
}
import ./update { Update }

// What a whole queue does to one feature. The places are indexes in the queue.
data NetEffect {
  before: Feature?,
  after: Feature?,
  numbers: List<Int> = [],
  place: Size,  // Where it was last added, or else where it was first corrected.
  first_removal: Size? = none,
}

type Effects = Map<Name, NetEffect>

// The corrections are consecutive, and the first has the number `first_number`.
pub fn fold(queue: [Correction], first_number: Int) -> List<Update> {
  // **The same chart.** The updates leave every feature as the original corrections do.
  claim every start: Chart {
    if is_history(start, queue) {
      every name: Name {
        after_updates(start, result).get(name) == after_corrections(start, queue).get(name)
      }
    }
  }

  // **Dependencies.** Each update fits the chart as it is when that update arrives.
  claim every start: Chart {
    if is_history(start, queue) { all_fit(start, result) }
  }

  // **Accounting.** Each of the queue's numbers is listed exactly once, and no other number is.
  claim every number: Int {
    times_listed(result, number) == if 0 <= number - first_number < queue.size { 1 } else { 0 }
  }

  claim every start: Chart {
    if is_history(start, queue) {
      every update in result { is_truthful(update, queue, first_number, start) }
    }
  }

  // **Delivered.** Every update lists a number, and a change that lists only one is the original.
  claim every update in result { update.numbers.size >= 1 }
  claim every start: Chart {
    if is_history(start, queue) {
      every update in result { is_original_if_alone(update, queue, first_number) }
    }
  }

  // **Shorter.** There are no more updates than corrections, and at most one for each feature.
  claim result.size <= queue.size
  claim every name: Name { times_changed(result, name) <= 1 }

  claim queue.size == 0 or result.size > 0

  // **Each by itself.** A feature's update depends only on the corrections to that feature.
  claim every start: Chart {
    if is_history(start, queue) {
      every update in result { is_net_update(update, queue, first_number, start) }
    }
  }

  // **One order.** Of all the orders that would be safe, it's the one that bookmarks count on.
  claim every start: Chart {
    if is_history(start, queue) { Folding { start, queue, first_number }.is_in_order(result) }
  }

  // So each update leaves a ship where its count of them says, whichever release sent the others.
  claim every start: Chart {
    if is_history(start, queue) { Folding { start, queue, first_number }.has_updates(result) }
  } by {
    each_takes_its_turn(Folding { start, queue, first_number }, result)
  }

  effects = net_effects(queue, first_number)
  var updates = kept_features(queue, effects)
  push_removals(edit updates, queue, effects)
  canceled = canceled_numbers(queue, effects, first_number)
  spec changes = updates
  spec undone = canceled
  if not canceled.is_empty() { updates.push(Update { numbers: canceled, change: none }) }

  proof accounts_for_all(updates, changes, undone, queue, effects, first_number)
  proof delivers_originals(updates, changes, queue, effects, first_number)
  proof sends_net_updates(updates, changes, queue, effects, first_number)
  proof keeps_the_order(updates, changes, undone, queue, effects, first_number)
  updates
}

// If the update has a change, it's the difference that the queue makes to that feature.
pub spec fn is_net_update(
  update: Update,
  queue: [Correction],
  first_number: Int,
  start: Chart,
) -> Bool {
  change = update.change else return true
  before = start.get(change.feature)
  after = after_corrections(start, queue).get(change.feature)
  before != after
    and change.action == difference(before, after)
    and update.numbers == numbers_for(queue, first_number, change.feature)
}

pub spec fn numbers_for(queue: [Correction], first_number: Int, name: Name) -> [Int] {
  last = queue.last() else return []
  earlier = numbers_for(queue[..queue.size - 1], first_number, name)
  if last.change.feature == name { earlier + [first_number + queue.size - 1] } else { earlier }
}

fn kept_features(queue: [Correction], effects: Effects) -> List<Update> {
  proved require summarizes(effects, queue)
  claim keeps_up_to(result, queue, effects, queue.size)
  claim has_sent(result, queue, effects, queue.size, 0)
  claim is_ordered_up_to(result, queue, effects, queue.size, 0)

  var updates = List<Update>()
  for at, correction in queue {
    // The ship has each staying feature whose place has been passed, and the rest as they were.
    invariant keeps_up_to(updates, queue, effects, at)

    // Each feature that stays has had one update if its place has been passed, and otherwise none.
    invariant has_sent(updates, queue, effects, at, 0)
    invariant is_ordered_up_to(updates, queue, effects, at, 0)

    name = correction.change.feature
    effect = effects[name]
    spec earlier = updates
    if effect.place == at and effect.after is not none and not effect.cancels_out() {
      updates.push(effect.update(name))
    }

    proof keep_step(earlier, updates, queue, effects, at)
  }

  updates
}

fn push_removals(edit updates: List<Update>, queue: [Correction], effects: Effects) {
  proved require summarizes(effects, queue), keeps_up_to(updates, queue, effects, queue.size)
  proved require has_sent(updates, queue, effects, queue.size, 0)
  proved require is_ordered_up_to(updates, queue, effects, queue.size, 0)
  claim removes_up_to(updates, queue, effects, queue.size)
  claim has_sent(updates, queue, effects, queue.size, queue.size)
  claim is_ordered_up_to(updates, queue, effects, queue.size, queue.size)

  for at, correction in queue {
    invariant removes_up_to(updates, queue, effects, at)
    invariant has_sent(updates, queue, effects, queue.size, at)
    invariant is_ordered_up_to(updates, queue, effects, queue.size, at)

    name = correction.change.feature
    effect = effects[name]
    spec earlier = updates
    if effect.first_removal == at and effect.after is none and not effect.cancels_out() {
      updates.push(effect.update(name))
    }

    proof removal_step(earlier, updates, queue, effects, at)
  }
}

fn canceled_numbers(queue: [Correction], effects: Effects, first_number: Int) -> List<Int> {
  claim cancels_up_to(result, queue, effects, first_number, queue.size)

  var numbers = List<Int>()
  for at, correction in queue {
    if effects[correction.change.feature].cancels_out() { numbers.push(first_number + at) }
  }

  numbers
}

fn net_effects(queue: [Correction], first_number: Int) -> Effects {
  claim summarizes(result, queue), has_numbers(result, queue, first_number)
  claim has_originals(result, queue, first_number), has_exact_places(result, queue)
  claim has_numbers_in_order(result, queue, first_number)

  var effects: Effects = Map()
  for at, correction in queue {
    invariant summarizes(effects, queue[..at])
    invariant has_numbers(effects, queue[..at], first_number)
    invariant has_originals(effects, queue[..at], first_number)
    invariant has_exact_places(effects, queue[..at])
    invariant has_numbers_in_order(effects, queue[..at], first_number)

    spec earlier = effects
    Correction { change, before } = correction
    edit effect =
      effects.get_or_insert(change.feature, NetEffect { before, after: before, place: at })
    effect.after = change.action.applied_to(effect.after)
    effect.numbers.push(first_number + at)
    if change.action is :add(_) { effect.place = at }
    if change.action is :remove and effect.first_removal is none { effect.first_removal = at }
    proof summary_step(earlier, effects, queue[..at + 1])
  }

  effects
}

fn NetEffect.cancels_out(self) -> Bool { @before == @after }

fn NetEffect.update(self, name: Name) -> Update {
  Update {
    numbers: @numbers,
    change: Change { feature: name, action: difference(@before, @after) },
  }
}

// Returns the shortest action that turns one state of a feature into another.
fn difference(before: Feature?, after: Feature?) -> Action {
  wanted = after else return :remove
  current = before else return :add(wanted)
  if current.references == wanted.references {
    if current.description == wanted.description { return :move(wanted.position) }
    if current.position == wanted.position { return :alter(wanted.description) }
  }

  :replace(wanted)
}
