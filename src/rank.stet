// How soon a ship needs a chart.

pub const max_route_size = 1_000

// A chart's position on the ship's route, counting from 0. A lower rank is needed sooner.
pub type Rank = Size

// Charts that aren't on the route share this rank, which is after any that a route can give.
pub const off_route: Rank = max_route_size

// The ranks that are needed soonest, up to some point.
pub type Ranks = every_rank | sooner_than(Rank)

pub const no_ranks: Ranks = :sooner_than(0)

pub fn Ranks.has(self, rank: Rank) -> Bool {
  match self {
    :every_rank => true
    :sooner_than(end) => rank < end
  }
}

// With none, it's every rank.
pub fn Ranks.ending_at(end: Rank?) -> Ranks {
  if end is some(rank) { :sooner_than(rank) } else { :every_rank }
}

expect not no_ranks.has(0) and Ranks.ending_at(none).has(off_route)
expect Ranks.ending_at(off_route).has(max_route_size - 1)
expect not Ranks.ending_at(off_route).has(off_route)
