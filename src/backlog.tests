import ./model
import ./pacing { Pace }

test "a quote stays with the log that it began on, whatever is published between its turns" {
  var state = State(), ship_feed = Feed(Pace { window: 32, slow_after: 2s }), requests = Backlog()
  changes = List.filled_by(610, i => "ADD f{i} 51 1 - buoy")
  for at in 0..600 {
    state.publish("c", at + 1, protocol.parse_change(changes[at]))
  }

  ship_feed.ask_for_folds(1)
  requests.add(edit ship_feed, copy "QUOTE c 0".bytes)

  var budget = Budget(none)
  var answer = requests.answer(edit ship_feed, Frozen.of(copy state), edit budget)
  while answer is :needs_turn(lane) {
    latest = state.latest("c")
    state.publish("c", latest + 1, protocol.parse_change(changes[latest]))
    budget = Budget(lane)
    answer = requests.answer(edit ship_feed, Frozen.of(copy state), edit budget)
  }

  bytes = model.delivered("c", changes[..600]).sum(line => line.size + 1)
  expect state.latest("c") > 600 and answer == :reply("OK c 600 600 {bytes}\n")
}
