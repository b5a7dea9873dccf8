// Keeps track of the updates that a ship has yet to acknowledge, and of how long they've waited.
import ./rejection { Rejection }

pub type Window = Int where 1 <= it <= 1_000

pub data Pace { window: Window, slow_after: Duration }

pub type InFlight {
  pub readonly pace: Pace,
  pub readonly written_at: Deque<MonotonicTime> = Deque(),  // The oldest is first.
  pub readonly unwritten: Size = 0,  // How many more have been given out since `mark_written`.
}

// How many updates take up the ship's window.
pub spec fn InFlight.count(self) -> Int { @written_at.size + @unwritten }

pub spec fn InFlight.is_full(self) -> Bool { @count() >= @pace.window }

// The oldest update had waited too long by this time.
pub spec fn InFlight.is_late_at(self, time: MonotonicTime) -> Bool {
  @written_at.items().first() is some(written) and time - written >= @pace.slow_after
}

pub fn InFlight.new(pace: Pace) -> InFlight { InFlight { pace } }

pub fn InFlight.has_room(self) -> Bool { @written_at.size + @unwritten < @pace.window }

// Returns how long the ship still has for its oldest update, if it has one.
pub fn InFlight.time_left(self, now: MonotonicTime) -> Duration? {
  @pace.slow_after - (now - try @written_at.first())
}

// The update takes up the window at once, but isn't timed until it's written.
pub fn InFlight.add(edit self) { @unwritten += 1 }

pub fn InFlight.mark_written(edit self, now: MonotonicTime) {
  claim @pace == old @pace and @unwritten == 0
  claim @written_at.items() == (old @written_at).items() + List.filled(old @unwritten, now)

  for _ in 0..@unwritten { @written_at.push_back(now) }
  @unwritten = 0
}

pub fn InFlight.acknowledge(edit self, count: Size) {
  claim identical(self, InFlight { ..old self, written_at: @written_at })
  claim if count <= old @written_at.size {
    succeeds and @written_at.items() == (old @written_at).items()[count..]
  } else {
    fails and identical(self, old self)
  }

  if count > @written_at.size { fail Rejection.unsent }
  for _ in 0..count { _ = @written_at.pop_front() }
}
