// Keeps account of the bytes of updates that a ship has allowed. They're paid for before they're
// sent, a whole fold at a time.
import ./chart { Name }

pub type Cap = Int where 0 <= it <= 1_000_000_000

pub type Allowance {
  pub readonly left: Size,        // What hasn't been paid out.
  paid: Map<Name, Size> = Map(),  // For each fold that's been begun, what's still to be sent.
  named: Set<Name> = Set(),       // The charts that the ship has been told are held.
}

// The bytes that may still be sent, whether or not they've been paid for.
pub spec fn Allowance.unsent(self) -> Int {
  claim result >= 0

  @left + @paid.values().sum()
}

pub spec fn Allowance.paid_for(self, chart_name: Name) -> Size? { @paid.get(chart_name) }
pub spec fn Allowance.has_named(self, chart_name: Name) -> Bool { @named.has(chart_name) }

pub fn Allowance.new(cap: Cap) -> Allowance { Allowance { left: cap } }

pub fn Allowance.has_paid_for(self, chart_name: Name) -> Bool { @paid.has(chart_name) }

pub fn Allowance.has_paid_for_any(self) -> Bool { not @paid.is_empty() }

pub fn Allowance.fits(self, bytes: Size) -> Bool { bytes <= @left }

pub fn Allowance.pay(edit self, chart_name: Name, bytes: Size) {
  require @fits(bytes), not @has_paid_for(chart_name)

  @left -= bytes
  @paid[chart_name] = bytes
}

pub fn Allowance.spend(edit self, chart_name: Name, bytes: Size) {
  claim identical(self, Allowance { ..old self, paid: @paid })
  claim @unsent() == (old self).unsent() - bytes
  claim (old self).paid_for(chart_name) is some(paid) and @paid_for(chart_name) == paid - bytes
  claim every other: Name {
    other == chart_name or @paid_for(other) == (old self).paid_for(other)
  }

  @paid[chart_name] -= bytes
}

// Closes a chart's account, and gives back what was paid for it and not sent.
pub fn Allowance.settle(edit self, chart_name: Name) {
  claim identical(@named, old @named) and @unsent() == (old self).unsent()
  claim @paid_for(chart_name) is none
    and @left == old @left + ((old self).paid_for(chart_name) else 0)
  claim every other: Name {
    other == chart_name or @paid_for(other) == (old self).paid_for(other)
  }

  if @paid.swap_remove(chart_name) is some(unsent) { @left += unsent }
}

// Returns false if the chart has been named already.
pub fn Allowance.name_as_held(edit self, chart_name: Name) -> Bool { @named.add(chart_name) }
