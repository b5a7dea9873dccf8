// Why a fold's claims say where each of its updates leaves a ship.
part of folding

// This gathers what `fold` claims of its result.
spec fn Folding.is_met_by(self, updates: [Update]) -> Bool {
  @is_in_order(updates)
    and (every name: Name { after_updates(@start, updates).get(name) == @end().get(name) })
    and all_fit(@start, updates)
    and (every name: Name { times_changed(updates, name) <= 1 })
    and (every number: Int {
      times_listed(updates, number) == if 0 <= number - @first_number < @queue.size { 1 } else { 0 }
    })
    and every update in updates {
      update.numbers.size >= 1
        and is_truthful(update, @queue, @first_number, @start)
        and is_original_if_alone(update, @queue, @first_number)
    }
}

proof fn has_feature_partway(folding: Folding, updates: [Update], applied: Int, name: Name) {
  spec start = folding.start

  require folding.is_met_by(updates), 0 <= applied <= updates.size

  claim after_updates(start, updates[..applied]).get(name)
    == if folding.turn(name) < applied { folding.end().get(name) } else { start.get(name) }

  if folding.turn(name) < applied {
    meaning.is_left_alone(start, updates, name, applied, updates.size)
  } else {
    meaning.is_left_alone(start, updates, name, 0, applied)
  }
}

proof fn moves_the_chart_on(folding: Folding, updates: [Update], at: Int, chart: Chart) {
  require folding.is_met_by(updates), 0 <= at < updates.size, folding.shows(chart, at)
  claim can_apply(chart, updates[at]), folding.shows(updated(chart, updates[at]), at + 1)

  spec before = after_updates(folding.start, updates[..at])
  spec after = after_updates(folding.start, updates[..at + 1])
  prove every name: Name { before.get(name) == chart.get(name) } by {
    has_feature_partway(folding, updates, at, name)
  }

  meaning.fits_at(folding.start, updates, at)
  meaning.acts_alike(before, chart, updates[at])
  prove every name: Name {
    after.get(name)
      == if folding.turn(name) < at + 1 { folding.end().get(name) } else { folding.start.get(name) }
  } by {
    has_feature_partway(folding, updates, at + 1, name)
  }
}

proof fn is_listed_in_turn(folding: Folding, updates: [Update], at: Int, number: Int) {
  require folding.is_met_by(updates), 0 <= at < updates.size, updates[at].numbers.has(number)
  claim folding.turn_of_number(number) == at

  if feature_of(folding.queue, folding.first_number, number) is some(name) {
    if updates[at].change is none {
      // The feature is undone, so no update changes it.
      if folding.order().find(name) is some(other) {
        prove updates[other].change?.feature == name
        prove is_truthful(updates[other], folding.queue, folding.first_number, folding.start)
        prove feature_of(folding.queue, folding.first_number, updates[other].numbers[0]) == name
      }
    }
  }
}

proof fn lists_its_numbers(folding: Folding, updates: [Update], at: Int, number: Int) {
  require folding.is_met_by(updates), 0 <= at < updates.size
  require Int.min_value() <= number <= Int.max_value()
  claim updates[at].numbers.count_of(number)
    == if folding.turn_of_number(number) == at { 1 } else { 0 }

  prove every i, update in updates {
    if update.numbers.has(number) { folding.turn_of_number(number) == i }
  } by {
    is_listed_in_turn(folding, updates, i, number)
  }

  if folding.turn_of_number(number) == at { meaning.is_listed_only_at(updates, number, at) }
}

proof fn takes_its_turn(folding: Folding, updates: [Update], at: Int) {
  require folding.is_met_by(updates), 0 <= at < updates.size
  claim folding.has_update(at, updates[at])

  prove every chart: Chart {
    if folding.shows(chart, at) {
      can_apply(chart, updates[at]) and folding.shows(updated(chart, updates[at]), at + 1)
    }
  } by {
    moves_the_chart_on(folding, updates, at, chart)
  }

  prove every number: Int {
    updates[at].numbers.count_of(number) == if folding.turn_of_number(number) == at { 1 } else { 0 }
  } by {
    lists_its_numbers(folding, updates, at, number)
  }
}

pub proof fn each_takes_its_turn(folding: Folding, updates: [Update]) {
  require folding.is_met_by(updates)
  claim folding.has_updates(updates)

  prove every at, update in updates { folding.has_update(at, update) } by {
    takes_its_turn(folding, updates, at)
  }
}
