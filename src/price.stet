// What a chart's next portion costs, and how far new corrections could bring that down. So a held
// chart needn't be folded again for each one.
part proofs/price

import ./airtime { fold_bytes, folded, has_portion, lasting_bytes, portion_bytes }
import ./chart { Name }
import ./cost { Cost, measure }
import ./deliveries
import ./protocol { lasting_size }
import ./state { State }
import ./update { Form, Portion, Span }

// A cost, and what it's the cost of.
pub data Price { chart: Name, portion: Portion, form: Form, cost: Cost }

pub spec fn Price.is_from(self, state: State) -> Bool {
  log = state.log(@chart)
  has_portion(log, @portion)
    and @cost.bytes == portion_bytes(log, @chart, @portion, @form)
    and if @portion is :fold(span, 0) {
      @cost.lasting == lasting_bytes(@chart, folded(log, span), @form)
        and every update in folded(log, span) {
          lasting_size(@chart, update, @form) <= @cost.longest
        }
    } else {
      true
    }
}

pub proof fn outlasts_new_corrections(price: Price, earlier: State, later: State) {
  spec log = earlier.log(price.chart)
  spec later_log = later.log(price.chart)

  require price.is_from(earlier), log.is_prefix_of(later_log)

  claim price.is_from(later)

  airtime.outlasts_new_corrections(log, later_log, price.chart, price.portion, price.form)
}

// **A chart that's taken not to fit doesn't.**
pub proof fn is_truly_over(price: Price, state: State, portion: Portion, left: Size, growth: Size) {
  spec log = state.log(price.chart)

  require state.is_valid(), price.is_from(state), has_portion(log, portion)
  require price.growth(portion) == growth, price.is_over(left, growth)

  claim portion_bytes(log, price.chart, portion, price.form) > left

  if growth > 0 and price.portion is :fold(span, _) and portion is :fold(later, _) {
    falls_a_line_each(price, state, span, later)
  }
}

pub fn Price.new(state: State, chart_name: Name, portion: Portion, form: Form) -> Price {
  claim if succeeds {
    result.chart == chart_name and result.portion == portion and result.form == form
  }

  claim if succeeds and state.is_valid() and has_portion(state.log(chart_name), portion) {
    result.is_from(state)
  }

  its_cost = match portion {
    :correction(number) => Cost {
      updates: 1,
      bytes: protocol.line_size(deliveries.unchanged(state, chart_name, number, form)),
    }
    :fold(span, applied) => measure(state, chart_name, span, applied, form)
  }

  Price { chart: chart_name, portion, form, cost: its_cost }
}

// Returns how many corrections this portion has taken in since it was priced, if it's the same one.
pub fn Price.growth(self, portion: Portion) -> Size? {
  if portion == @portion { return 0 }
  (:fold(earlier, 0), :fold(later, 0)) = (@portion, portion) else return none
  if earlier.first == later.first { Size.of(later.last - earlier.last) } else { none }
}

// Returns whether it's sure to cost more than `left`, after taking in that many corrections. Each
// alters only its own feature's line, so it takes off no more lasting bytes than the longest has.
pub fn Price.is_over(self, left: Size, growth: Size) -> Bool {
  if growth == 0 { @cost.bytes > left } else { @cost.lasting - growth * @cost.longest > left }
}

// Returns the least growth after which it isn't sure to cost more than `left`.
pub fn Price.growth_to_fit(self, left: Size) -> Int {
  if @cost.lasting <= left { 1 } else { (@cost.lasting - left).ceil_div(@cost.longest) }
}

// This guesses whether it now fits, and only chooses the lane in which that's found out. It starts
// from all of the bytes, so a correction may take off a whole line. `longest` leaves out most of a
// line's bookmark, and doubling it is a generous allowance for that.
pub fn Price.is_near(self, left: Size, growth: Size) -> Bool {
  @cost.bytes - 2 * growth * @cost.longest <= left
}
