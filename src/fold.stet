// Folds a chart's queue of corrections into a shorter equivalent.
//
// All the corrections to one feature become one update, or cancel out if they leave it as it was.
// The order that's safe for references can be read off the queue, because the office had to add a
// feature after those that it refers to, and remove it before them:
// 1. Features that stay on the chart go first, in the order that they were last added.
// 2. Removals follow, in the order that those features were first removed.
// 3. One last update lists the corrections that canceled out.
//
// Ships keep bookmarks that count a fold's updates, so a later release has to give the same updates
// in the same order, or else use a new form of bookmark.
import ./chart { Action, Change, Correction, Feature, Name }
import ./update { Update }

// What a whole queue does to one feature. The places are indexes in the queue.
data NetEffect {
  before: Feature?,
  after: Feature?,
  numbers: List<Int> = [],
  place: Size,  // Where it was last added, or else where it was first corrected.
  first_removal: Size? = none,
}

// The corrections are consecutive, and the first has the number `first_number`.
pub fn fold(queue: [Correction], first_number: Int) -> List<Update> {
  effects = net_effects(queue, first_number)
  var updates = List<Update>()
  for at, correction in queue {
    name = correction.change.feature
    effect = effects[name]
    if effect.place == at and effect.after is not none and not effect.cancels_out() {
      updates.push(effect.update(name))
    }
  }

  for at, correction in queue {
    name = correction.change.feature
    effect = effects[name]
    if effect.first_removal == at and effect.after is none and not effect.cancels_out() {
      updates.push(effect.update(name))
    }
  }

  var canceled = List<Int>()
  for at, correction in queue {
    if effects[correction.change.feature].cancels_out() { canceled.push(first_number + at) }
  }

  if not canceled.is_empty() { updates.push(Update { numbers: canceled, change: none }) }
  updates
}

fn net_effects(queue: [Correction], first_number: Int) -> Map<Name, NetEffect> {
  var effects = Map<Name, NetEffect>()
  for at, correction in queue {
    Correction { change, before } = correction
    edit effect =
      effects.get_or_insert(change.feature, NetEffect { before, after: before, place: at })
    effect.after = change.action.applied_to(before)
    effect.numbers.push(first_number + at)
    if change.action is :add(_) { effect.place = at }
    if change.action is :remove and effect.first_removal is none { effect.first_removal = at }
  }

  effects
}

fn NetEffect.cancels_out(self) -> Bool { @before == @after }

fn NetEffect.update(self, name: Name) -> Update {
  Update {
    numbers: @numbers,
    change: Change { feature: name, action: difference(@before, @after) },
  }
}

// Returns the shortest action that turns one state of a feature into another.
fn difference(before: Feature?, after: Feature?) -> Action {
  wanted = after else return :remove
  current = before else return :add(wanted)
  if current.references == wanted.references {
    if current.description == wanted.description { return :move(wanted.position) }
    if current.position == wanted.position { return :alter(wanted.description) }
  }

  :replace(wanted)
}
