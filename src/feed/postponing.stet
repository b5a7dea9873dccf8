// Decides whether the chosen chart may go now, or has to wait for a request or for a turn.
part of feed

// The chart can't be sent until a request of the ship's has been answered.
pub data NeedsAnswer {}

// Fails if the chart has to wait. Otherwise it takes `work` from the budget.
fn Feed.admit(
  self,
  state: State,
  chart_name: Name,
  sendable: Ranks,
  work: Size,
  edit budget: Budget,
) {
  claim (fails NeedsAnswer(_)) == (not sendable.has(@rank(chart_name)))

  if not sendable.has(@rank(chart_name)) { fail NeedsAnswer {} }
  budget.spend(@job_for(state, chart_name, sendable), work)
}

// A ship that can go on with a paid fold isn't kept waiting among those that are only held.
fn Feed.job_for(self, state: State, chart_name: Name, sendable: Ranks) -> Job {
  if @allowance is some(account)
      and account.has_named(chart_name)
      and @last_held is some(held)
      and @growth(state, chart_name) is some(growth)
      and growth > 0
      and not (@find_paid() is some(paid) and sendable.has(@rank(paid))) {
    return :recheck(held.is_near(account.left, growth))
  }

  :sending
}

// Returns how many corrections have to be folded before a chart can be sent or named as held.
fn Feed.work_for(self, state: State, chart_name: Name) -> Size {
  :fold(span, applied) = @next_portion(state, chart_name) else return 0
  if @is_known_to_be_held(state, chart_name) { return 0 }
  needs_price = @allowance is some(account) and not account.has_paid_for(chart_name)
  has_excerpt = @excerpt is some(kept) and kept.has(chart_name, span, applied)
  if has_excerpt and not needs_price { 0 } else { span.size() }
}
