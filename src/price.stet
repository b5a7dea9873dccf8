// What a chart's next portion costs, and how far new corrections could bring that down. So a held
// chart needn't be folded again for each one.
import ./airtime { fold_bytes, has_portion, portion_bytes }
import ./chart { Name }
import ./feed
import ./protocol
import ./quote { Measure }
import ./state { State }
import ./update { Form, Portion, Span }

// A correction alters only its own feature's line. `lasting` is the bytes that the lines with
// a change would take in any fold, and `longest` is the most of those that one line has.
pub data Price {
  chart: Name,
  portion: Portion,
  form: Form,
  bytes: Size,
  lasting: Size,
  longest: Size,
}

pub spec fn Price.is_from(self, state: State) -> Bool {
  log = state.log(@chart)
  has_portion(log, @portion) and @bytes == portion_bytes(log, @chart, @portion, @form)
}

pub fn Price.new(state: State, chart_name: Name, portion: Portion, form: Form) -> Price {
  Measure { bytes, lasting, longest, .. } = match portion {
    :correction(number) => Measure {
      bytes: protocol.line_size(feed.unchanged(state, chart_name, number, form)),
    }
    :fold(span, applied) => quote.measure(state, chart_name, span, applied, form)
  }

  Price { chart: chart_name, portion, form, bytes, lasting, longest }
}

// Returns how many corrections this portion has taken in since it was priced, if it's the same one.
pub fn Price.growth(self, portion: Portion) -> Size? {
  if portion == @portion { return 0 }
  (:fold(earlier, 0), :fold(later, 0)) = (@portion, portion) else return none
  if earlier.first == later.first { Size.of(later.last - earlier.last) } else { none }
}

// Returns whether it's sure to cost more than `left`, after taking in that many corrections.
pub fn Price.is_over(self, left: Size, growth: Size) -> Bool {
  if growth == 0 { @bytes > left } else { @lasting - growth * @longest > left }
}

// Returns the least growth after which it isn't sure to cost more than `left`.
pub fn Price.growth_to_fit(self, left: Size) -> Int {
  if @lasting <= left { 1 } else { (@lasting - left).ceil_div(@longest) }
}

// This is a guess at whether it fits, which counts the bytes that may not last too.
pub fn Price.is_near(self, left: Size, growth: Size) -> Bool {
  @bytes - 2 * growth * @longest <= left
}
