// Keeps account of the bytes of updates that a ship has allowed. They're paid for before they're
// sent, a whole fold at a time.
import ./chart { Name }
import ./update { Form }

pub type Cap = Int where 0 <= it <= 1_000_000_000

// What's still to be sent of a fold that's been begun. The bytes are those of lines in that form.
pub data Payment { bytes: Size, form: Form }

pub type Allowance {
  pub readonly left: Size,  // What hasn't been paid out.
  paid: Map<Name, Payment> = Map(),
  named: Set<Name> = Set(),  // The charts whose present hold the ship has been told of.
}

// The bytes that may still be sent, whether or not they've been paid for.
pub spec fn Allowance.unsent(self) -> Int {
  claim result >= 0

  @left + @paid.values().sum(payment => payment.bytes)
}

pub fn Allowance.new(cap: Cap) -> Allowance { Allowance { left: cap } }

pub fn Allowance.paid_for(self, chart_name: Name) -> Payment? { @paid.get(chart_name) }

pub fn Allowance.has_paid_for(self, chart_name: Name) -> Bool { @paid.has(chart_name) }

pub fn Allowance.has_paid_for_any(self) -> Bool { not @paid.is_empty() }

pub fn Allowance.paid_charts(self) -> List<Name> { @paid.keys() }

pub fn Allowance.has_named(self, chart_name: Name) -> Bool { @named.has(chart_name) }

pub fn Allowance.fits(self, bytes: Size) -> Bool { bytes <= @left }

pub fn Allowance.pay(edit self, chart_name: Name, payment: Payment) {
  require @fits(payment.bytes), not @has_paid_for(chart_name)

  @left -= payment.bytes
  @paid[chart_name] = payment
}

// Puts this payment in place of a chart's old one, unless the difference doesn't fit.
pub fn Allowance.pay_again(edit self, chart_name: Name, payment: Payment) {
  claim identical(@named, old @named) and @unsent() == (old self).unsent()
  claim (old self).paid_for(chart_name) is some(earlier)
    and @paid_for(chart_name)
      == if payment.bytes - earlier.bytes <= old @left { payment } else { earlier }
  claim every other: Name {
    other == chart_name or @paid_for(other) == (old self).paid_for(other)
  }

  available = @left + @paid[chart_name].bytes
  if payment.bytes > available { return }
  @left = available - payment.bytes
  @paid[chart_name] = payment
}

pub fn Allowance.spend(edit self, chart_name: Name, bytes: Size) {
  claim identical(self, Allowance { ..old self, paid: @paid })
  claim @unsent() == (old self).unsent() - bytes
  claim (old self).paid_for(chart_name) is some(paid)
    and @paid_for(chart_name) is some(rest)
    and rest.bytes == paid.bytes - bytes
    and rest.form == paid.form

  claim every other: Name {
    other == chart_name or @paid_for(other) == (old self).paid_for(other)
  }

  @paid[chart_name].bytes -= bytes
}

// Closes a chart's account, and gives back what was paid for it and not sent.
pub fn Allowance.settle(edit self, chart_name: Name) {
  claim identical(@named, old @named) and @unsent() == (old self).unsent()
  claim @paid_for(chart_name) is none
    and @left == old @left + ((old self).paid_for(chart_name)?.bytes else 0)
  claim every other: Name {
    other == chart_name or @paid_for(other) == (old self).paid_for(other)
  }

  if @paid.swap_remove(chart_name) is some(unsent) { @left += unsent.bytes }
}

// Returns false if the chart has been named already.
pub fn Allowance.name_as_held(edit self, chart_name: Name) -> Bool { @named.add(chart_name) }

// The chart will be named again when it's next held.
pub fn Allowance.end_hold(edit self, chart_name: Name) { @named.swap_remove(chart_name) }
