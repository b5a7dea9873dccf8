import sim
import tasks
import ./driver
import ./excerpt { max_excerpt_size }
import ./model { ShipChart }
import ./pacing { Window }
import ./protocol

const chart_names: List<Name> = ["dover", "calais", "ostend"]

// An office, and one ship at the end of an unreliable link. The lists have an item for each chart.
data Voyage {
  state: State = State(),
  originals: List<List<Text>> = [[], [], []],
  charts: List<ShipChart> = [ShipChart {}, ShipChart {}, ShipChart {}],
  pace: Pace,
  feed: Feed,
  route: List<Name> = [],
  in_flight: Deque<Delivery> = Deque(),
  form: Form = :full,           // What the ship has asked for on this connection.
  may_be_folded: Bool = false,  // The ship has been late, or has asked for folds.
}

fn Voyage.new(window: Window) -> Voyage {
  pace = Pace { window, slow_after: 2s }
  var voyage = Voyage { pace, feed: Feed(pace) }
  voyage.reconnect()
  voyage
}

fn Voyage.publish(edit self, at: Size, text: Str) {
  change = protocol.parse_change(text)
  @state.publish(chart_names[at], @originals[at].size + 1, change) catch _ { return }
  @originals[at].push(text)
}

// Whatever was in flight is lost.
fn Voyage.reconnect(edit self) {
  @in_flight = Deque()
  @feed = Feed(@pace)
  @form = :full
  @feed.set_route(@route)
  for at, name in chart_names {
    request = protocol.parse_ship_request("SUBSCRIBE {name} {@charts[at].bookmark}")
    :subscribe(_, bookmark, its_seal) = request else panic("that's a SUBSCRIBE")
    driver.in_turns((edit budget) => @feed.subscribe(@state, name, bookmark, its_seal, edit budget))
  }
}

fn Voyage.has_unsent(self, at: Size) -> Bool {
  in_flight = @in_flight.filter(delivery => delivery.chart == chart_names[at]).into_list()
  @charts[at].numbers.size + in_flight.sum(delivery => delivery.update.numbers.size)
    < @originals[at].size
}

fn Voyage.send(edit self) {
  while driver.next(edit @feed, @state) is some(message) {
    :update(delivery) = message else panic("this ship has no cap")
    expect delivery.form == @form
    needed = @route.first_where(name => @has_unsent(index_of(name)))
    if needed is some(name) { expect delivery.chart == name }
    @in_flight.push_back(delivery)
  }

  @feed.mark_written(Clock.monotonic())
  expect not @feed.is_ready(@state)
  expect @in_flight.size <= @pace.window
}

fn Voyage.receive_one(edit self) {
  delivery = @in_flight.pop_front() else return
  at = index_of(delivery.chart)
  line = protocol.format_delivery(delivery)
  full_line = protocol.format_delivery(Delivery { ..delivery, form: :full })
  expect model.lengthened(line, @charts[at].bookmark) == full_line
  if delivery.form is :short { expect line == model.shortened(full_line) }
  if not @may_be_folded {
    number = @charts[at].numbers.size + 1
    expect full_line == model.delivered(delivery.chart, @originals[at][..number])[number - 1]
  }

  @charts[at].receive(line)
  behind = @originals[at][..@charts[at].last_number()]
  expect @charts[at].bookmark.ends_with("~{model.seal_of(behind)}")
  if not @charts[at].bookmark.has('/') { @charts[at].expect_corrected_by(behind) }

  @feed.acknowledge(1)
}

fn Voyage.stall(edit self) {
  _ = tasks.sleep(3s)
  if not @in_flight.is_empty() { @may_be_folded = true }
}

fn Voyage.ask_for_folds(edit self, limit: FoldLimit?) {
  @feed.ask_for_folds(limit)
  if limit is not none { @may_be_folded = true }
}

fn Voyage.switch(edit self) {
  @form = if @form is :full { :short } else { :full }
  driver.in_turns((edit budget) => @feed.ask_for_form(@state, @form, edit budget))
}

// Returns the number of updates that it took.
fn Voyage.catch_up(edit self) -> Int {
  var count = 0
  @send()
  while not @in_flight.is_empty() {
    @receive_one()
    @send()
    count += 1
  }

  for at, chart in @charts { chart.expect_corrected_by(@originals[at]) }
  count
}

fn index_of(name: Name) -> Size { chart_names.find(name) else panic("there's no such chart") }

test "through stalls, dropped links and changes of route, a ship ends up with the office's charts" {
  simulate(only: [], () => {
    var voyage = Voyage(1 + Sim.below(3))
    kinds_of_step = 12 + Sim.below(2)  // Half of the ships never ask for folds.
    is_switching = Sim.below(2) == 0
    for _ in 0..150 {
      if is_switching and Sim.below(6) == 0 { voyage.switch() }
      match Sim.below(kinds_of_step) {
        0..=2 => {
          at = Sim.below(3)
          for _ in 0..10 { voyage.publish(at, model.random_change()) }
        }
        3 => voyage.stall()
        4 => voyage.reconnect()
        5 => {
          voyage.route = List.filled_by(Sim.below(4), _ => chart_names[Sim.below(3)])
          voyage.feed.set_route(voyage.route)
        }
        12 => voyage.ask_for_folds(FoldLimit.of(Sim.below(8)))
        else => voyage.receive_one()
      }

      voyage.send()
    }

    _ = voyage.catch_up()
  })
}

test "a queue that's too long for one fold is sent as several" {
  var voyage = Voyage(1)
  voyage.publish(0, "ADD b 0 0 - buoy")
  for i in 0..=max_fold_size { voyage.publish(0, "MOVE b 1 {i % 100}") }
  voyage.publish(0, "ADD l 0 0 b light")
  voyage.publish(0, "ADD m 0 0 b topmark")
  voyage.send()
  voyage.stall()
  expect voyage.catch_up() == 5

  // No bookmark can ask for a longer fold.
  last = max_fold_size + 4
  for (first, is_allowed) in [(5, true), (4, false)] {
    bookmark: Bookmark = :partway(Span { first, last }, 1)
    expect is_allowed == driver.in_turns(
      (edit budget) => bookmarks.is_possible(voyage.state, "dover", bookmark, :sending, edit budget)
    )
  }
}

test "a fold with more updates than a feed keeps arrives whole" {
  var voyage = Voyage(1)
  voyage.publish(0, "ADD f0 0 0 - buoy")
  size = 2 * max_excerpt_size + each(0, 1)
  for i in 1..=size {
    voyage.publish(0, "ADD f{i} 0 0 f{i - 1} buoy")
    voyage.publish(0, "MOVE f{i} 1 1")
  }

  voyage.send()
  voyage.stall()
  expect voyage.catch_up() == 1 + size
}

test "a correction is found however many others have come since" {
  var voyage = Voyage(1)
  for name in List.filled_by(997, i => "idle{i}") {
    driver.in_turns(
      (edit budget) => voyage.feed.subscribe(voyage.state, name, :complete(0), none, edit budget)
    )
  }

  voyage.publish(0, "ADD b 0 0 - buoy")
  change = voyage.state.correction("dover", 1).change
  for i in 0..each(1, 999, 1_000, 1_001) { voyage.state.publish("other{i}", 1, change) }

  expect voyage.feed.is_ready(voyage.state) and voyage.catch_up() == 1
}
