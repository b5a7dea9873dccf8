// Shares the broker's time and memory among the folds that ships ask for. A ship may do a little
// folding whenever it likes. For more it waits in a lane, and is served as usual while it does.
import sorted { SortedMap }
import tasks
import server/slots
import ./update { Span }

// A fold of this many corrections takes under a millisecond, and under 1 MB.
const max_short_fold = 250

// The fold was canceled, as by a shutdown, or it ran out of memory.
pub data FoldStopped {}

pub fn is_long(corrections: Size) -> Bool { corrections > max_short_fold }

// The caller has to have paid for it from a Budget.
pub fn run_fold<R: Copy + Owned>(span: Span, work: concurrent fn() -> R) -> R {
  if not is_long(span.size()) { return work() }

  // A long fold takes 30 MB. So only one runs at a time, on a heap that's freed when it ends.
  // It yields, since any caller can ask for one, and the others mustn't have to wait for it.
  outcome = slots.run_when_free("fold", () => 1, forever, () => {
    tasks.isolated_yielding(tasks.Limits {}, forever, work)
  }) catch tasks.StopReport(report) {
    Log.line("a fold was stopped: {report}")
    none
  }

  outcome else fail FoldStopped {}
}

// ## Budgets

// What a fold is for. A recheck finds out whether new corrections have made a held chart fit.
pub type Job = sending | quoting | recheck(is_near: Bool)

// Each lane gives one ship a turn at a time. So however many quotes or rechecks there are, only
// one of a kind is ever ahead of a ship that's waiting for its updates. A ship that asks for short
// folds needs many, so they don't wait behind long ones.
pub data Lane { job: Job, is_long: Bool }

// The work can't be done until the ship has a turn in that lane.
pub data NeedsTurn { lane: Lane }

// How much a ship's task may fold before it next writes, and looks for requests and news.
pub unique type Budget { corrections: Size, turn: Lane? }

pub fn Budget.new(turn: Lane?) -> Budget { Budget { corrections: max_short_fold, turn } }

// A turn covers one fold. A recheck always needs one, since a correction can call for thousands.
pub fn Budget.spend(edit self, job: Job, corrections: Size) {
  // It asks only for a turn that would do, and that it doesn't have.
  claim if fails NeedsTurn { lane: needed } {
    needed == Lane { job, is_long: is_long(corrections) } and needed != old @turn
  }

  lane = Lane { job, is_long: is_long(corrections) }
  if corrections == 0 { return }
  if @turn == lane {
    @turn = none
  } else if corrections <= @corrections and job is not :recheck(_) {
    @corrections -= corrections
  } else {
    fail NeedsTurn { lane }
  }
}

// ## Lanes

// The lowest goes first. A ship that steps out of a lane to be served keeps its ticket.
pub type Ticket = Int

data Queue { waiting: SortedMap<Ticket, tasks.Notify> = SortedMap.new(), holder: Ticket? = none }

type LaneTable { queues: Map<Lane, Queue> = Map(), last_ticket: Ticket = 0 }

shared port Lanes = LaneTable { new_ticket, join, leave, holder }

default Lanes = LaneTable {}

fn LaneTable.new_ticket(edit self) -> Ticket {
  @last_ticket += 1
  @last_ticket
}

fn LaneTable.join(edit self, lane: Lane, ticket: Ticket, key: tasks.Notify) {
  edit queue = @queues.get_or_insert(lane, Queue {})
  if queue.holder is none { queue.holder = ticket } else { _ = queue.waiting.put(ticket, key) }
}

fn LaneTable.leave(edit self, lane: Lane, ticket: Ticket) {
  edit queue = @queues.get(lane) else return
  _ = queue.waiting.remove(ticket)
  if queue.holder != ticket { return }
  queue.holder = none
  next = queue.waiting.pop_first() else return
  queue.holder = next.key
  next.value.wake_all()
}

fn LaneTable.holder(self, lane: Lane) -> Ticket? { (try @queues.get(lane)).holder }

pub fn new_ticket() -> Ticket { Lanes.new_ticket() }

// A place in a lane, and then the turn itself. Others wait until it's dropped, so don't hold it
// while writing to a ship.
pub unique type Place { pub readonly lane: Lane, pub readonly ticket: Ticket }
  cleanup Lanes.leave(lane, ticket)

// `key` is woken when the turn comes.
pub fn Place.new(lane: Lane, ticket: Ticket, key: tasks.Notify) -> Place {
  Lanes.join(lane, ticket, key)
  Place { lane, ticket }
}

pub fn Place.has_turn(self) -> Bool { Lanes.holder(@lane) == @ticket }
