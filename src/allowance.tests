// Drives a feed beside a plain model of the rules for ALLOW, HELD and SHORT. The model finds out
// what a fold costs by having it sent in full to a ship with no cap, and shortens the lines itself.
import sim
import tasks
import ./alarm { Awaited }
import ./cost { Cost }
import ./driver
import ./excerpt { max_excerpt_size }
import ./feed { Feed }
import ./model { ShipChart }
import ./pacing { Pace, Window }
import ./protocol
import ./seal { Seal }
import ./state { State }
import ./turns { Budget, Lane, NeedsTurn }
import ./update { Bookmark, FoldLimit }

const chart_names: List<Name> = ["dover", "calais", "ostend"]

data ChartRecord {
  originals: List<Text> = [],
  received: ShipChart = ShipChart {},
  paid_lines: List<Text> = [],  // The rest of a fold that has been paid for, as it will be sent.
  was_named: Bool = false,      // Since the subscription, the last update and the last ALLOW.
}

data Ledger {
  state: State = State(),
  feed: Feed,
  window: Window,
  charts: Map<Name, ChartRecord>,
  rotation: List<Name> = [],  // The charts that the ship subscribes to.
  route: List<Name> = [],
  asked_folds: FoldLimit? = none,
  is_short: Bool = false,
  cap: Cap? = none,
  bytes_sent: Int = 0,  // Since the last ALLOW.
  in_flight: Int = 0,
  late: Int = 0,  // How many of those have waited too long.
  is_slow: Bool = false,
  alarms: Map<Name, Awaited?> = Map(),  // The corrections that would wake the ship's task.
}

fn Ledger.new(window: Window) -> Ledger {
  var ledger = Ledger {
    feed: Feed(Pace { window, slow_after: 2s }),
    window,
    charts: Map.of(chart_names, name => (name, ChartRecord {})),
  }

  for name in chart_names { ledger.toggle_subscription(name) }
  _ = ledger.send()
  ledger
}

fn size_of(lines: [Text]) -> Int { lines.sum(line => line.size + 1) }

fn subscribe(edit ship_feed: Feed, state: State, name: Name, chart: ChartRecord) {
  request = protocol.parse_ship_request("SUBSCRIBE {name} {chart.received.bookmark}")
  :subscribe(_, bookmark, its_seal) = request else panic("that's a SUBSCRIBE")
  driver.in_turns(
    (edit budget) => ship_feed.subscribe(state, name, bookmark, its_seal, edit budget)
  )
}

// ## The model

// Returns the lines that would take a chart to its next plain bookmark.
fn Ledger.next_lines(self, name: Name) -> List<Text> {
  var uncapped = Feed(Pace { window: 1_000, slow_after: 2s }), lines = List<Text>()
  uncapped.ask_for_folds(@asked_folds else if @is_slow { 10_000 } else { none })
  subscribe(edit uncapped, @state, name, @charts[name])
  while driver.next(edit uncapped, @state) is some(message) {
    line = protocol.format_message(message)
    lines.push(if @is_short { model.shortened(line) } else { line })
    if not line.words().list()[2].has('/') { break }
  }

  lines
}

fn Ledger.fits(self, lines: [Text]) -> Bool {
  cap = @cap else return true
  @bytes_sent + @charts.values().sum(chart => size_of(chart.paid_lines)) + size_of(lines) <= cap
}

fn Ledger.in_order_of_need(self) -> List<Name> {
  @rotation.sorted_by(name => @route.find(name) else @route.size)
}

// Returns the line that the ship should get next, and records it as sent.
fn Ledger.expected_line(edit self) -> Text? {
  waiting = @in_order_of_need()
    .filter(name => @charts[name].received.numbers.size < @charts[name].originals.size)
  @is_slow = @late > 0 or (@is_slow and not waiting.is_empty())
  if @in_flight == @window { return none }

  needed = try waiting.first()
  if @charts[needed].paid_lines.is_empty() {
    lines = @next_lines(needed)
    if @fits(lines) {
      @charts[needed].paid_lines = lines
    } else {
      if not @route.has(needed) { @rotation = [needed] + @rotation.filter(it => it != needed) }
      if not replace(edit @charts[needed].was_named, true) {
        return "HELD {needed} {size_of(lines)}"
      }
    }
  }

  name = try waiting.first_where(it => not @charts[it].paid_lines.is_empty())
  line = @charts[name].paid_lines.remove(0)
  @charts[name].received.receive(line)
  @charts[name].was_named = false
  others = @rotation.filter(it => it != name)
  @rotation = if @charts[name].paid_lines.is_empty() { others + [name] } else { [name] + others }
  @in_flight += 1
  @bytes_sent += line.size + 1
  line
}

// ## What happens

// Returns whether the ship was sent anything.
fn Ledger.send(edit self) -> Bool {
  var has_sent = false
  loop {
    line = driver.next(edit @feed, @state).map(message => protocol.format_message(message))
    expect line == @expected_line()
    if line is none { break }
    has_sent = true
  }

  @feed.mark_written(Clock.monotonic())
  for (name, awaited) in @feed.take_awaited(@state) { @alarms[name] = awaited }
  expect @bytes_sent <= (@cap else @bytes_sent)

  // The ship's task would otherwise spin.
  expect not @feed.is_ready(@state) and @feed.time_until_slow(Clock.monotonic()) > 0s
  has_sent
}

fn Ledger.publish(edit self, name: Name, text: Str) {
  change = protocol.parse_change(text)
  @state.publish(name, @charts[name].originals.size + 1, change) catch _ { return }
  @charts[name].originals.push(text)
}

fn Ledger.toggle_subscription(edit self, name: Name) {
  if @rotation.has(name) {
    @feed.unsubscribe(name)
    @rotation.retain(it => it != name)
    @charts[name].paid_lines = []
  } else {
    subscribe(edit @feed, @state, name, @charts[name])
    @rotation.push(name)
    @charts[name].was_named = false
  }
}

fn Ledger.allow(edit self, cap: Cap?) {
  @feed.allow(cap)
  @cap = cap
  @bytes_sent = 0
  for name in chart_names {
    @charts[name].paid_lines = []
    @charts[name].was_named = false
  }
}

fn Ledger.switch(edit self, is_short: Bool) {
  form: Form = if is_short { :short } else { :full }
  driver.in_turns((edit budget) => @feed.ask_for_form(@state, form, edit budget))
  @is_short = is_short
  for name in @in_order_of_need().filter(it => not @charts[it].paid_lines.is_empty()) {
    earlier = replace(edit @charts[name].paid_lines, [])
    lines = @next_lines(name)
    @charts[name].paid_lines = if @fits(lines) { lines } else { earlier }
    if is_short { expect @charts[name].paid_lines == lines }
  }
}

fn Ledger.quote(self, name: Name, bookmark: Bookmark, given: Seal?) -> Cost {
  var begun =
    driver.in_turns((edit budget) => @feed.quote(@state, name, bookmark, given, edit budget))
  driver.in_turns((edit budget) => begun.finish(@state, edit budget))
}

// A quote is the rest of a paid fold as it will be sent, and then a quote from that fold's end.
fn Ledger.check_quote(self, name: Name) {
  chart = @charts[name]
  if chart.paid_lines.is_empty() { return }
  request = protocol.parse_ship_request("QUOTE {name} {chart.received.bookmark}")
  :quote(_, bookmark, its_seal) = request else panic("that's a QUOTE")
  whole = @quote(name, bookmark, its_seal)
  later = @quote(name, :complete(bookmark.last_number()), none)
  expect whole.updates == chart.paid_lines.size + later.updates
  expect whole.bytes == size_of(chart.paid_lines) + later.bytes
}

fn Ledger.acknowledge(edit self) {
  if @in_flight == 0 { return }
  @feed.acknowledge(1)
  @in_flight -= 1
  @late = max(@late - 1, 0)
}

fn Ledger.take_a_step(edit self) {
  name = chart_names[Sim.below(3)]
  match Sim.below(23) {
    0..=4 => {
      earlier = @state.latest(name)
      for _ in 0..=Sim.below(12) { @publish(name, model.random_change()) }

      // The ship's task goes on only if its alarm rings, and its feed is then ready.
      has_rung = @alarms.get(name) is some(some(awaited))
        and earlier < awaited.number <= @state.latest(name)
        and (awaited.wakes is :always
          or (awaited.wakes is :by_rank(rank) and @feed.waking_ranks().has(rank)))
      was_ready = @feed.is_ready(@state)
      if @send() { expect has_rung and was_ready }
    }
    5 | 6 => @allow(if Sim.below(8) == 0 { none } else { Cap.of(Sim.below(500)) })
    7 => {
      // This is just enough for a chart, or one byte short.
      @allow(Cap.of(size_of(@next_lines(name)) - Sim.below(2)))
    }
    8 => {
      @asked_folds = FoldLimit.of(Sim.below(3) * Sim.below(12))
      @feed.ask_for_folds(@asked_folds)
    }
    9 | 10 => {
      @route = List.filled_by(Sim.below(4), _ => chart_names[Sim.below(3)])
      @feed.set_route(@route)
    }
    11 => @toggle_subscription(name)
    12 => {
      _ = tasks.sleep(3s)
      @late = @in_flight
    }
    13..=15 => @switch(Sim.below(2) == 0)
    else => @acknowledge()
  }

  @check_quote(name)
}

test "a chart that's far from fitting is left alone, and goes with the correction that makes it fit" {
  var ledger = Ledger(3)
  ledger.asked_folds = 10_000
  ledger.feed.ask_for_folds(10_000)
  ledger.switch(each(false, true))
  description = "d".repeat(each(1, 200))
  for i in 0..40 { ledger.publish("dover", "ADD f{i} 0 0 - {description}") }
  ledger.allow(Cap.of(size_of(ledger.next_lines("dover")) / each(2, 3, 10)))
  expect ledger.send()

  var looks = 0
  for i in reverse 0..40 {
    ledger.publish("dover", "REMOVE f{i}")
    is_due = ledger.feed.is_ready(ledger.state)
    expect is_due == (ledger.alarms["dover"]?.number == ledger.state.latest("dover"))
    if is_due { looks += 1 }
    if ledger.send() { break }
  }

  expect ledger.bytes_sent > 0 and 1 <= looks <= 12
}

test "a paid fold goes on with each turn, however often the held chart ahead of it is corrected" {
  var ledger = Ledger(1)
  ledger.feed.ask_for_folds(10_000)
  for i in 0..900 { ledger.publish("dover", "ADD f{i} 0 0 - buoy") }
  ledger.feed.allow(Cap.of(ledger.quote("dover", :complete(0), none).bytes + 10))
  ledger.feed.set_route(["calais", "dover"])
  expect driver.next(edit ledger.feed, ledger.state) is some(:update(_))
  ledger.publish("calais", "ADD b 0 0 - buoy")
  for _ in 0..300 { ledger.publish("calais", "MOVE b 1 1") }
  ledger.feed.mark_written(Clock.monotonic())
  ledger.feed.acknowledge(1)
  expect driver.next(edit ledger.feed, ledger.state) is some(:held("calais", _))

  // That takes it past the end of its first excerpt.
  for _ in 0..max_excerpt_size {
    ledger.publish("calais", "MOVE b 1 1")
    var budget = Budget(Lane { job: :sending, is_long: true })
    expect ledger.feed.next(ledger.state, Clock.monotonic(), :sooner_than(2), edit budget)
      is some(:update(_))
    ledger.feed.mark_written(Clock.monotonic())
    ledger.feed.acknowledge(1)
  }

  // If a request holds the paid fold back, the held chart's turns don't come before the request's.
  ledger.publish("calais", "MOVE b 1 1")
  var budget = Budget(none)
  expect ledger.feed.next(
    ledger.state,
    Clock.monotonic(),
    :sooner_than(1),
    edit budget,
  ) fails NeedsTurn { lane: Lane { job: :recheck(true), is_long: true } }
}

test "whatever a ship allows and asks for, it's sent and told just what the model says" {
  simulate(only: [], () => {
    var ledger = Ledger(1 + Sim.below(3))
    for _ in 0..150 {
      ledger.take_a_step()
      _ = ledger.send()
    }

    ledger.allow(none)
    while ledger.send() or ledger.in_flight > 0 { ledger.acknowledge() }
    for name in ledger.rotation {
      ledger.charts[name].received.expect_corrected_by(ledger.charts[name].originals)
    }
  })
}
