// Gives out the chosen chart's next update, and moves its bookmark on.
part of feed

// Gives out a chart's next update. If there's a cap, it has to have been paid for.
fn Feed.send_from(edit self, state: State, chosen: Name) -> Delivery {
  spec was_ready = (old self).may_send(state, chosen)
  claim identical(self, Feed {
    ..old self,
    agenda: @agenda,
    in_flight: @in_flight,
    excerpt: @excerpt,
    allowance: @allowance,
  })

  claim if succeeds {
    every name: Name {
      @has_named(name) == ((old self).has_named(name) and name != chosen)
    }
  }

  claim if succeeds {
    result.chart == chosen
      and result.form == (old self).form_of(chosen)
      and @in_flight.unwritten == old @in_flight.unwritten + 1
  }

  claim identical(@in_flight.written_at, old @in_flight.written_at)

  claim every name: Name {
    @form_of(name) == @asked_form or @form_of(name) == (old self).form_of(name)
  }

  claim if succeeds {
    every name: Name {
      if name == chosen {
        @bookmark(name) == result.bookmark
          and (@paid_for(name) is not none)
            == (@allowance is not none and result.bookmark is :partway(_, _))
          and (@paid_for(name)?.form else result.form) == result.form
      } else {
        @bookmark(name) == (old self).bookmark(name)
          and @paid_for(name) == (old self).paid_for(name)
      }
    }
  }

  claim every name: Name { @rank(name) == (old self).rank(name) }
  claim (@allowance is none) == (old @allowance is none)
  claim if succeeds and (old self).allowed() is some(earlier) {
    @allowed() == earlier - protocol.line_size(result)
  }

  claim if succeeds and was_ready {
    @is_in_step(state)
      and (old self).bookmark(chosen) is some(from)
      and is_next_after(result, state, from, @fold_limit(), @asked_form)
      and @allowance?.left == (old @allowance)?.left
  }

  // A fold that was paid for never runs short.
  claim before Allowance.spend(account, name, bytes) {
    if was_ready { account.paid_for(name) is some(paid) and bytes <= paid.bytes }
  }

  delivery = @next_for(state, chosen)
  @in_flight.add()
  if edit @allowance is some(account) {
    bytes = protocol.line_size(delivery)
    spec rest = unfinished_bytes(state.log(chosen), chosen, delivery.bookmark, delivery.form)
    prove if was_ready { bytes == bytes_of(delivery, state) }
    prove if was_ready { account.paid_for(chosen)?.bytes == bytes + (rest else 0) }

    account.spend(delivery.chart, bytes)
    account.end_hold(delivery.chart)
    if delivery.bookmark is :complete(_) { account.settle(delivery.chart) }
  }

  prove if was_ready { @allowance?.left == (old @allowance)?.left }
  prove if was_ready and @allowance is not none {
    @paid_for(chosen)?.bytes
      == unfinished_bytes(state.log(chosen), chosen, delivery.bookmark, delivery.form)
  }

  // A chart leads the rotation until its fold is finished, unless the route interrupts it.
  end: agenda.End = if delivery.bookmark is :partway(_, _) { :front } else { :back }
  @agenda.move_to(state, chosen, delivery.bookmark, end)

  prove every name: Name {
    @bookmark(name)
      == if name == chosen { some(delivery.bookmark) } else { (old self).bookmark(name) }
  }

  prove if was_ready { @is_about(state) }
  prove if was_ready { @is_paid_exactly(state, chosen) }
  prove every name: Name {
    if was_ready and name != chosen { @is_paid_exactly(state, name) }
  } by {
    prove (old self).is_paid_exactly(state, name)
    prove @paid_for(name) == (old self).paid_for(name)
  }

  prove every name: Name {
    if was_ready { @is_paid_exactly(state, name) }
  } by {
    cases name == chosen
  }

  delivery
}

fn Feed.next_for(edit self, state: State, chart_name: Name) -> Delivery {
  spec log = state.log(chart_name)
  spec from = (old self).bookmark(chart_name) else :complete(0)
  claim identical(self, Feed { ..old self, excerpt: @excerpt })
  claim if succeeds {
    result.chart == chart_name and result.form == @form_of(chart_name)
  }

  claim if succeeds
      and state.is_valid()
      and (old self).has_excerpt_from(state)
      and is_within(log, from)
      and @is_waiting_for(state, chart_name)
      and (from is :partway(_, _) or @form_of(chart_name) == @asked_form) {
    @has_excerpt_from(state)
      and is_next_after(result, state, from, @fold_limit(), @asked_form)
      and next_bytes(log, result.chart, from, @fold_limit(), result.form)
        == bytes_of(result, state)
          + (unfinished_bytes(log, result.chart, result.bookmark, result.form) else 0)
  }

  form = @form_of(chart_name)
  delivery = match @next_portion(state, chart_name) {
    :correction(number) => deliveries.unchanged(state, chart_name, number, form)
    :fold(span, applied) => @next_in_fold(state, chart_name, span, applied, form)
  }

  proof if state.is_valid() and is_next(log, from, delivery.update, delivery.bookmark) {
    progress.next_is_right(log, from, delivery.update, delivery.bookmark)
  }

  delivery
}

fn Feed.next_in_fold(
  edit self,
  state: State,
  chart_name: Name,
  span: Span,
  applied: Size,
  form: Form,
) -> Delivery {
  spec log = state.log(chart_name)
  claim identical(self, Feed { ..old self, excerpt: @excerpt })
  claim if succeeds { result.chart == chart_name and result.form == form }
  claim if succeeds
      and state.is_valid()
      and (old self).has_excerpt_from(state)
      and span.last <= log.size
      and span.last - span.first < max_fold_size {
    @has_excerpt_from(state)
      and has_true_seal(result, state)
      and is_next_in_fold(log, span, applied, result.update, result.bookmark)
      and folded(log, span).size == progress.folding_of(log, span).size()
      and fold_bytes(log, chart_name, span, applied, form)
        == bytes_of(result, state)
          + (unfinished_bytes(log, chart_name, result.bookmark, form) else 0)
  }

  current = match @excerpt.take() {
    some(kept) if kept.has(chart_name, span, applied) => kept
    else => Excerpt(state, chart_name, span, applied)
  }

  update = current.update(applied)
  bookmark = span.bookmark_after(applied + 1, current.fold_size)
  proof if state.is_valid() and current.is_from(state) {
    airtime.takes_a_line(log, chart_name, span, applied, update, bookmark, form)
  }

  if bookmark is :partway(_, _) { @excerpt = current }
  deliveries.sealed(state, chart_name, bookmark, update, form)
}

// Starts the ship's time to acknowledge what `next` has given out, which may have waited for a
// fold.
pub fn Feed.mark_written(edit self, now: MonotonicTime) {
  claim identical(self, Feed { ..old self, in_flight: @in_flight }) and @in_flight.unwritten == 0
  claim @in_flight.written_at.items()
    == (old @in_flight.written_at).items() + List.filled(old @in_flight.unwritten, now)

  @in_flight.mark_written(now)
}
