// Why a fold leaves the same chart, in an order that's safe for references.
part of fold

// ## What the net effects say

spec fn is_about(queue: [Correction], at: Int, name: Name) -> Bool {
  0 <= at < queue.size and queue[at].change.feature == name
}

// Every corrected feature has an effect, whose places are at corrections to that feature.
spec fn has_places(effects: Effects, queue: [Correction]) -> Bool {
  (every at in 0..queue.size { effects.has(queue[at].change.feature) })
    and every name, effect in effects {
      is_about(queue, effect.place, name) and match effect.first_removal {
        some(at) => is_about(queue, at, name)
        none => effect.before is none or effect.after is not none
      }
    }
}

spec fn has_numbers(effects: Effects, queue: [Correction], first_number: Int) -> Bool {
  every name, effect in effects {
    every number: Int {
      effect.numbers.count_of(number)
        == if is_about(queue, number - first_number, name) { 1 } else { 0 }
    }
  }
}

spec fn leads_to(effects: Effects, start: Chart, end: Chart) -> Bool {
  every name: Name {
    match effects.get(name) {
      some(effect) => effect.before == start.get(name) and effect.after == end.get(name)
      none => end.get(name) == start.get(name)
    }
  }
}

spec fn is_placed_before(effects: Effects, name: Name, limit: Int) -> Bool {
  effects.get(name) is some(effect) and effect.place < limit
}

spec fn is_removed_before(effects: Effects, name: Name, limit: Int) -> Bool {
  effects.get(name) is some(effect) and effect.first_removal is some(at) and at < limit
}

// Whatever a feature ends up referring to was there at the start, or has an earlier place.
spec fn orders_additions(effects: Effects, start: Chart, end: Chart) -> Bool {
  every name, effect in effects {
    every other: Name {
      if refers_to(end, name, other) {
        start.has(other) or is_placed_before(effects, other, effect.place)
      }
    }
  }
}

// Whatever referred to a feature at the start still does, or was removed before it.
spec fn orders_removals(effects: Effects, start: Chart, end: Chart, size: Int) -> Bool {
  every name: Name {
    every other: Name {
      if refers_to(start, name, other) {
        (refers_to(end, name, other) or is_removed_before(effects, name, size))
          and if effects.get(other) is some(effect) and effect.first_removal is some(at) {
            is_removed_before(effects, name, at)
          } else {
            true
          }
      }
    }
  }
}

spec fn describes(effects: Effects, start: Chart, end: Chart, size: Int) -> Bool {
  is_whole(start)
    and is_whole(end)
    and leads_to(effects, start, end)
    and orders_additions(effects, start, end)
    and orders_removals(effects, start, end, size)
}

spec fn summarizes(effects: Effects, queue: [Correction]) -> Bool {
  has_places(effects, queue) and every start: Chart {
    if is_history(start, queue) {
      describes(effects, start, after_corrections(start, queue), queue.size)
    }
  }
}

// `later` is `earlier` with the queue's last correction taken in.
proof fn summary_step(earlier: Effects, later: Effects, queue: [Correction]) {
  require queue.size > 0

  spec at = queue.size - 1
  spec change = queue[at].change
  spec was = earlier.get(change.feature)

  require summarizes(earlier, queue[..at])
  require every name: Name {
    name == change.feature or later.get(name) == earlier.get(name)
  }

  require later.get(change.feature) is some(effect)
    and effect.before == (if was is some(it) { it.before } else { queue[at].before })
    and effect.after
      == change.action.applied_to(if was is some(it) { it.after } else { queue[at].before })
    and effect.place
      == (if was is some(it) and change.action is not :add(_) { it.place } else { at })
    and effect.first_removal
      == (if was?.first_removal is none and change.action is :remove {
        some(at)
      } else {
        was?.first_removal
      })

  claim has_places(later, queue)
  claim every start: Chart {
    if is_history(start, queue) {
      leads_to(later, start, after_corrections(start, queue))
        and is_whole(after_corrections(start, queue))
    }
  }

  claim every start: Chart {
    if is_history(start, queue) {
      orders_additions(later, start, after_corrections(start, queue))
    }
  }

  claim every start: Chart {
    if is_history(start, queue) {
      orders_removals(later, start, after_corrections(start, queue), queue.size)
    }
  }

  claim summarizes(later, queue)
}

// ## The ship's chart, partway through the fold

spec fn has_kept_up_to(ship: Chart, effects: Effects, start: Chart, end: Chart, at: Int) -> Bool {
  every name: Name {
    ship.get(name)
      == if end.has(name) and is_placed_before(effects, name, at) {
        end.get(name)
      } else {
        start.get(name)
      }
  }
}

spec fn has_removed_up_to(
  ship: Chart,
  effects: Effects,
  start: Chart,
  end: Chart,
  at: Int,
) -> Bool {
  every name: Name {
    ship.get(name)
      == if end.has(name) or is_removed_before(effects, name, at) {
        end.get(name)
      } else {
        start.get(name)
      }
  }
}

spec fn keeps_up_to(updates: [Update], queue: [Correction], effects: Effects, at: Int) -> Bool {
  every start: Chart {
    if is_history(start, queue) {
      all_fit(start, updates)
        and has_kept_up_to(
          after_updates(start, updates),
          effects,
          start,
          after_corrections(start, queue),
          at,
        )
    }
  }
}

spec fn removes_up_to(updates: [Update], queue: [Correction], effects: Effects, at: Int) -> Bool {
  every start: Chart {
    if is_history(start, queue) {
      all_fit(start, updates)
        and has_removed_up_to(
          after_updates(start, updates),
          effects,
          start,
          after_corrections(start, queue),
          at,
        )
    }
  }
}

// `later` is `earlier` with this feature's update added, if `is_due`.
spec fn is_step(
  earlier: [Update],
  later: [Update],
  name: Name,
  effect: NetEffect,
  is_due: Bool,
) -> Bool {
  if not is_due or effect.before == effect.after { return identical(later, earlier) }
  update = later.last() else return false
  identical(later[..later.size - 1], earlier)
    and update.numbers == effect.numbers
    and update.change is some(change)
    and change.feature == name
    and change.action == difference(effect.before, effect.after)
}

proof fn keep_step(
  earlier: [Update],
  later: [Update],
  queue: [Correction],
  effects: Effects,
  at: Int,
) {
  require summarizes(effects, queue), 0 <= at < queue.size, keeps_up_to(earlier, queue, effects, at)

  spec name = queue[at].change.feature

  require effects.get(name) is some(effect)
    and is_step(earlier, later, name, effect, effect.place == at and effect.after is not none)

  claim keeps_up_to(later, queue, effects, at + 1)
}

proof fn removal_step(
  earlier: [Update],
  later: [Update],
  queue: [Correction],
  effects: Effects,
  at: Int,
) {
  require summarizes(effects, queue),
    0 <= at < queue.size,
    removes_up_to(earlier, queue, effects, at)

  spec name = queue[at].change.feature

  require effects.get(name) is some(effect)
    and is_step(earlier, later, name, effect, effect.first_removal == at and effect.after is none)

  claim removes_up_to(later, queue, effects, at + 1)
}

// ## The numbers

// What the fold does when one of its loops reaches a correction.
spec type Duty = keep | remove | cancel | nothing

spec fn duty_at(queue: [Correction], effects: Effects, at: Int) -> Duty {
  correction = queue.get(at) else return :nothing
  effect = effects.get(correction.change.feature) else return :nothing
  if effect.before == effect.after { return :cancel }
  if effect.place == at and effect.after is not none { return :keep }
  if effect.first_removal == at and effect.after is none { return :remove }
  :nothing
}

spec fn count_duties(queue: [Correction], effects: Effects, duty: Duty, limit: Int) -> Int {
  claim result >= 0

  if limit <= 0 { return 0 }
  count_duties(queue, effects, duty, limit - 1)
    + if duty_at(queue, effects, limit - 1) == duty { 1 } else { 0 }
}

proof fn one_duty_each(queue: [Correction], effects: Effects, limit: Int) {
  require limit >= 0
  claim count_duties(queue, effects, :keep, limit)
      + count_duties(queue, effects, :remove, limit)
      + count_duties(queue, effects, :cancel, limit)
    <= limit
}

spec fn is_sent(effects: Effects, name: Name, kept: Int, removed: Int) -> Bool {
  effect = effects.get(name) else return false
  if effect.before == effect.after { return false }
  if effect.after is none { is_removed_before(effects, name, removed) } else { effect.place < kept }
}

spec fn carries_effect(update: Update, effects: Effects) -> Bool {
  update.change is some(change)
    and effects.get(change.feature) is some(effect)
    and effect.before != effect.after
    and change.action == difference(effect.before, effect.after)
    and update.numbers == effect.numbers
}

// The first loop has got as far as `kept`, and the second as far as `removed`.
spec fn has_sent(
  updates: [Update],
  queue: [Correction],
  effects: Effects,
  kept: Int,
  removed: Int,
) -> Bool {
  (every update in updates { carries_effect(update, effects) })
    and (every name: Name {
      times_changed(updates, name) == if is_sent(effects, name, kept, removed) { 1 } else { 0 }
    })
    and updates.size
      == count_duties(queue, effects, :keep, kept) + count_duties(queue, effects, :remove, removed)
}

spec fn cancels_up_to(
  numbers: [Int],
  queue: [Correction],
  effects: Effects,
  first_number: Int,
  limit: Int,
) -> Bool {
  numbers.size == count_duties(queue, effects, :cancel, limit) and every number: Int {
    numbers.count_of(number)
      == if number - first_number < limit
          and duty_at(queue, effects, number - first_number) is :cancel {
            1
          } else {
            0
          }
  }
}

proof fn listed_with_its_feature(
  updates: [Update],
  queue: [Correction],
  effects: Effects,
  first_number: Int,
  number: Int,
) {
  require has_numbers(effects, queue, first_number)
  require every update in updates { carries_effect(update, effects) }
  require Int.min_value() <= number <= Int.max_value()
  claim times_listed(updates, number) == match feature_of(queue, first_number, number) {
    some(name) => times_changed(updates, name)
    none => 0
  }

  if updates.size > 0 {
    listed_with_its_feature(updates[..updates.size - 1], queue, effects, first_number, number)
  }
}

proof fn accounts_for_all(
  all: [Update],
  changes: [Update],
  canceled: [Int],
  queue: [Correction],
  effects: Effects,
  first_number: Int,
) {
  require summarizes(effects, queue), has_numbers(effects, queue, first_number)
  require has_sent(changes, queue, effects, queue.size, queue.size)
  require cancels_up_to(canceled, queue, effects, first_number, queue.size)
  require if canceled.size == 0 {
    all == changes
  } else {
    all.last() is some(last)
      and all == changes + [last]
      and last.change is none
      and last.numbers == canceled
  }

  claim all.size <= queue.size by { one_duty_each(queue, effects, queue.size) }
  claim every number: Int {
    times_listed(all, number) == if 0 <= number - first_number < queue.size { 1 } else { 0 }
  } by {
    listed_with_its_feature(changes, queue, effects, first_number, number)
  }

  claim every start: Chart {
    if is_history(start, queue) {
      every update in all { is_truthful(update, queue, first_number, start) }
    }
  }
}

// ## A feature with only one correction

spec fn is_effect_of(effect: NetEffect, name: Name, correction: Correction) -> Bool {
  correction.change.feature == name
    and effect.before == correction.before
    and effect.after == correction.change.action.applied_to(correction.before)
}

spec fn has_originals(effects: Effects, queue: [Correction], first_number: Int) -> Bool {
  every name, effect in effects {
    effect.numbers.size > 1
      or (effect.numbers.size == 1
        and queue.get(effect.numbers[0] - first_number) is some(only)
        and is_effect_of(effect, name, only))
  }
}

// The office only adds a feature that isn't there, and only changes one that is.
proof fn suits_its_feature(start: Chart, queue: [Correction], at: Int) {
  require is_history(start, queue), 0 <= at < queue.size
  claim queue[at].change.action is not :replace(_)
  claim (queue[at].change.action is :add(_)) == (queue[at].before is none)

  if at < queue.size - 1 { suits_its_feature(start, queue[..queue.size - 1], at) }
}

proof fn delivers_original(
  update: Update,
  start: Chart,
  queue: [Correction],
  effects: Effects,
  first_number: Int,
) {
  require is_history(start, queue), has_originals(effects, queue, first_number)
  require carries_effect(update, effects)
  claim is_original_if_alone(update, queue, first_number)

  if update.numbers.size == 1 {
    suits_its_feature(start, queue, update.numbers[0] - first_number)
  }
}

proof fn delivers_originals(
  all: [Update],
  changes: [Update],
  queue: [Correction],
  effects: Effects,
  first_number: Int,
) {
  require has_originals(effects, queue, first_number)
  require every update in changes { carries_effect(update, effects) }
  require every at, update in all {
    if at < changes.size { update == changes[at] } else { update.change is none }
  }

  claim every start: Chart {
    if is_history(start, queue) {
      every update in all { is_original_if_alone(update, queue, first_number) }
    }
  } by {
    prove every update in changes { is_original_if_alone(update, queue, first_number) } by {
      delivers_original(update, start, queue, effects, first_number)
    }
  }
}

// ## Each feature by itself

spec fn has_numbers_in_order(effects: Effects, queue: [Correction], first_number: Int) -> Bool {
  every name: Name {
    match effects.get(name) {
      some(effect) => effect.numbers == numbers_for(queue, first_number, name)
      none => numbers_for(queue, first_number, name).size == 0
    }
  }
}

proof fn sends_net_updates(
  all: [Update],
  changes: [Update],
  queue: [Correction],
  effects: Effects,
  first_number: Int,
) {
  require summarizes(effects, queue), has_numbers_in_order(effects, queue, first_number)
  require every update in changes { carries_effect(update, effects) }
  require every at, update in all {
    if at < changes.size { update == changes[at] } else { update.change is none }
  }

  claim every start: Chart {
    if is_history(start, queue) {
      every update in all { is_net_update(update, queue, first_number, start) }
    }
  }
}

// ## The order

spec fn has_exact_places(effects: Effects, queue: [Correction]) -> Bool {
  every name: Name {
    effects.get(name)?.place == place_of(queue, name)
      and effects.get(name)?.first_removal == first_removal_of(queue, name)
  }
}

// The features for which a loop has had this duty.
spec fn features_with(queue: [Correction], effects: Effects, duty: Duty, limit: Int) -> [Name] {
  if not 0 < limit <= queue.size { return [] }
  earlier = features_with(queue, effects, duty, limit - 1)
  if duty_at(queue, effects, limit - 1) == duty {
    earlier + [queue[limit - 1].change.feature]
  } else {
    earlier
  }
}

spec fn changes_just(updates: [Update], names: [Name]) -> Bool {
  updates.size == names.size and every at, update in updates { update.change?.feature == names[at] }
}

spec fn is_ordered_up_to(
  updates: [Update],
  queue: [Correction],
  effects: Effects,
  kept: Int,
  removed: Int,
) -> Bool {
  changes_just(
    updates,
    features_with(queue, effects, :keep, kept) + features_with(queue, effects, :remove, removed),
  )
}

proof fn duties_follow_the_order(folding: Folding, effects: Effects, limit: Int) {
  spec queue = folding.queue

  require has_places(effects, queue), has_exact_places(effects, queue)
  require leads_to(effects, folding.start, folding.end()), 0 <= limit <= queue.size

  claim features_with(queue, effects, :keep, limit) == folding.kept(limit)
  claim features_with(queue, effects, :remove, limit) == folding.removed(limit)
  claim (count_duties(queue, effects, :cancel, limit) > 0)
    == any at in 0..limit { folding.is_undone(queue[at].change.feature) }

  if limit > 0 { duties_follow_the_order(folding, effects, limit - 1) }
}

proof fn keeps_the_order(
  all: [Update],
  changes: [Update],
  canceled: [Int],
  queue: [Correction],
  effects: Effects,
  first_number: Int,
) {
  require summarizes(effects, queue), has_exact_places(effects, queue)
  require is_ordered_up_to(changes, queue, effects, queue.size, queue.size)
  require canceled.size == count_duties(queue, effects, :cancel, queue.size)
  require all.size == changes.size + min(canceled.size, 1)
  require every at, update in all {
    if at < changes.size { update == changes[at] } else { update.change is none }
  }

  claim every start: Chart {
    if is_history(start, queue) { Folding { start, queue, first_number }.is_in_order(all) }
  } by {
    duties_follow_the_order(Folding { start, queue, first_number }, effects, queue.size)
  }
}
