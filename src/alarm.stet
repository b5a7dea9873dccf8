// Wakes a ship when a correction that it's waiting for is published. An alarm stays set from one
// wait to the next, so a wait costs the same however many charts the ship has.
import tasks
import server/store
import ./chart { Name }
import ./rank { Rank, Ranks, no_ranks }
import ./state { database }

// A correction that a ship is waiting for.
pub data Awaited { number: Int, wakes: Waking }

// Most corrections wake a ship only if their chart has one of the ranks that its alarm is set for.
pub type Waking = always | by_rank(Rank)

fn Awaited.wakes_for(self, ranks: Ranks) -> Bool {
  match @wakes {
    :always => true
    :by_rank(rank) => ranks.has(rank)
  }
}

data Sleeper { charts: Set<Name> = Set(), ranks: Ranks = no_ranks, has_rung: Bool = false }

type AlarmTable {
  // By chart and ship. It's none once the ship has been woken for it.
  awaited: Map<Name, Map<tasks.Notify, Awaited?>> = Map(),
  sleepers: Map<tasks.Notify, Sleeper> = Map(),
}

shared port Alarms = AlarmTable { set, set_ranks, clear, clear_all, ring, has_rung, chart_names }

default Alarms = AlarmTable {}

fn AlarmTable.set(edit self, key: tasks.Notify, chart_name: Name, awaited: Awaited) {
  is_new = @awaited.get_or_insert(chart_name, Map()).put(key, awaited) is none
  if is_new {
    @sleepers.get_or_insert(key, Sleeper {}).charts.add(chart_name)
  }
}

fn AlarmTable.set_ranks(edit self, key: tasks.Notify, ranks: Ranks) {
  edit sleeper = @sleepers.get_or_insert(key, Sleeper {})
  sleeper.ranks = ranks
  sleeper.has_rung = false
}

fn AlarmTable.clear(edit self, key: tasks.Notify, chart_name: Name) {
  if edit @sleepers.get(key) is some(sleeper) { sleeper.charts.swap_remove(chart_name) }
  edit ships = @awaited.get(chart_name) else return
  ships.swap_remove(key)
  if ships.is_empty() { @awaited.swap_remove(chart_name) }
}

fn AlarmTable.clear_all(edit self, key: tasks.Notify) {
  sleeper = @sleepers.swap_remove(key) else return
  for chart_name in sleeper.charts { @clear(key, chart_name) }
}

fn AlarmTable.ring(edit self, chart_name: Name, latest: Int) {
  edit ships = @awaited.get(chart_name) else return
  for key, edit awaited in ships {
    correction = awaited else continue
    if correction.number > latest { continue }
    edit sleeper = @sleepers.get(key) else continue
    if not correction.wakes_for(sleeper.ranks) { continue }
    awaited = none
    sleeper.has_rung = true
    key.wake_all()
  }
}

fn AlarmTable.has_rung(self, key: tasks.Notify) -> Bool { @sleepers.get(key)?.has_rung else false }

fn AlarmTable.chart_names(self) -> List<Name> { @awaited.keys() }

// One ship's alarm, which wakes `key`.
pub unique type Alarm { pub readonly key: tasks.Notify } cleanup Alarms.clear_all(key)

pub fn Alarm.new() -> Alarm { Alarm { key: tasks.Notify.new() } }

// With none, the ship isn't woken for that chart, and those that are left out stay as they were.
// This may miss a correction that's published already, so look at the state before waiting.
pub fn Alarm.set(self, changes: [(Name, Awaited?)], ranks: Ranks) {
  for (chart_name, change) in changes {
    match change {
      some(awaited) => Alarms.set(@key, chart_name, awaited)
      none => Alarms.clear(@key, chart_name)
    }
  }

  Alarms.set_ranks(@key, ranks)
}

// Returns whether it has woken the ship since it was last set.
pub fn Alarm.has_rung(self) -> Bool { Alarms.has_rung(@key) }

// This goes by what's saved, and not by what the office was told, since a correction that got
// ERR down may have been saved.
pub fn ring_until_canceled() {
  var heard = 0
  while store.on_sync.wait_until(forever, () => database.state().correction_count() > heard) {
    state = database.state()
    for chart_name in state.corrected_since(heard) else Alarms.chart_names() {
      Alarms.ring(chart_name, state.latest(chart_name))
    }

    heard = state.correction_count()
  }
}
