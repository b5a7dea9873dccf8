test "a ship that steps out of a lane comes back ahead of those that joined after it" {
  (lane, key) = (Lane { job: :sending, is_long: true }, tasks.Notify.new())
  var places: List<Place?> = List.filled_by(3, _ => some(Place(lane, new_ticket(), key)))
  ticket = places[1].take()?.ticket else panic("it was in the lane")
  places[1] = Place(lane, ticket, key)
  for at in 0..3 {
    expect places.map(place => place?.has_turn() else false) == List.filled_by(3, i => i == at)
    places[at] = none
  }
}

test "a turn in a long lane covers one long fold, and short ones need none at first" {
  var budget = Budget(Lane { job: :sending, is_long: true })
  budget.spend(:sending, max_short_fold)
  budget.spend(:sending, 10_000)
  budget.spend(:sending, 0)
  size = each(1, max_short_fold, max_short_fold + 1)
  needed: Lane? = {
    budget.spend(:quoting, size)
    none
  } catch NeedsTurn { lane } {
    lane
  }

  expect needed == Lane { job: :quoting, is_long: size > max_short_fold }
}
