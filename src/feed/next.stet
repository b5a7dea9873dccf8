// Chooses what a ship is sent next. The claims on `Feed.next` are the feed's main promises.
part of feed

// Returns none if the ship is up to date, or has to acknowledge something or allow more first.
// Every ACK that arrived before `heard_until` has to have been passed on, or the ship is blamed for
// the delay. It's postponed at a chart whose rank isn't `sendable`, or that needs more folding than
// the budget has.
pub fn Feed.next(
  edit self,
  state: State,
  heard_until: MonotonicTime,
  sendable: Ranks,
  edit budget: Budget,
) -> Message? {
  spec was_in_step = (old self).is_in_step(state)
  claim if was_in_step and not fails FoldStopped(_) { @is_in_step(state) }

  // **Postponed.** Nothing is then lost. It needs an answer only if a waiting chart isn't sendable.
  claim if fails NeedsTurn(_) or fails NeedsAnswer(_) {
    @in_flight.unwritten == old @in_flight.unwritten
      and @allowed() == (old self).allowed()
      and every name: Name {
        @bookmark(name) == (old self).bookmark(name)
          and @paid_for(name) == (old self).paid_for(name)
          and @has_named(name) == (old self).has_named(name)
      }
  }

  claim if was_in_step and fails NeedsAnswer(_) {
    any name: Name {
      @is_waiting_for(state, name) and not sendable.has(@rank(name))
    }
  }

  // **The next update.** It's the one that comes after the chart's bookmark.
  claim if was_in_step and succeeds and result is some(:update(sent)) {
    (old self).bookmark(sent.chart) is some(from)
      and is_next(state.log(sent.chart), from, sent.update, sent.bookmark)
  }

  // **Sealed.** Its seal is that of the corrections behind its bookmark.
  claim if was_in_step and succeeds and result is some(:update(sent)) { has_true_seal(sent, state) }

  // **The form.** It's the one that the ship asked for, or else the one that its fold was paid in.
  claim if succeeds and result is some(:update(sent)) {
    sent.form == ((old self).paid_for(sent.chart)?.form else @asked_form)
  }

  // **Rules 1 to 3.** Whatever the ship received before, on this connection or another, it's
  // still right once it has applied this.
  claim if was_in_step
      and succeeds
      and result is some(:update(sent))
      and (old self).bookmark(sent.chart) is some(from) {
    keeps_a_ship_right(state.log(sent.chart), from, sent.update, sent.bookmark)
  }

  // **Keeping up.** Between folds, a ship that asks for them gets one of the length that it asked
  // for. Any other gets a fold if it's slow, and otherwise the next correction unchanged.
  claim if was_in_step
      and succeeds
      and result is some(:update(sent))
      and (old self).bookmark(sent.chart) is some(from)
      and from is :complete(_) {
    if @asked_folds is some(count) {
      starts_fold(state.log(sent.chart), from, count, sent.update, sent.bookmark)
    } else if (old self).is_slow_at(heard_until) {
      starts_fold(state.log(sent.chart), from, longest_fold, sent.update, sent.bookmark)
    } else {
      is_next_unchanged(state.log(sent.chart), from, sent.update, sent.bookmark)
    }
  }

  // Each update waits for its acknowledgment. A ship is slow from when one is late, until none is
  // and nothing is waiting to be sent.
  claim if succeeds {
    @in_flight.unwritten
      == old @in_flight.unwritten + (if result is some(:update(_)) { 1 } else { 0 })
  }

  claim if was_in_step and not fails FoldStopped(_) {
    @is_slow
      == ((old @in_flight).is_late_at(heard_until)
        or (old @is_slow and any name: Name { (old self).is_waiting_for(state, name) }))
  }

  // The feed remembers the bookmark that it sent, and no other one moves.
  claim if succeeds {
    every name: Name {
      @bookmark(name)
        == if result is some(:update(sent)) and sent.chart == name {
          some(sent.bookmark)
        } else {
          (old self).bookmark(name)
        }
    }
  }

  // **The next needed chart.** Nothing is begun or named as held while a chart that's needed sooner
  // has updates waiting. Only a fold that's paid for may pass a chart, and only one that isn't.
  claim if was_in_step and succeeds and result is some(message) {
    every other: Name {
      if (old self).is_waiting_for(state, other) {
        (old self).rank(message.chart()) <= (old self).rank(other)
          or (message is :update(sent)
            and (old self).paid_for(sent.chart) is not none
            and (old self).paid_for(other) is none)
      }
    }
  }

  // A ship with no room in its window is sent nothing. One with room and no cap is never kept
  // waiting.
  spec could_send = not (old @in_flight).is_full()
    and any name: Name { (old self).is_waiting_for(state, name) }
  claim if was_in_step and succeeds and result is not none { could_send }
  claim if was_in_step and succeeds and old @allowance is none {
    (result is some(:update(_))) == could_send
  }

  // **No chart is overlooked.** This goes by the log itself, and not by the feed's own test. While
  // a chart is waiting, the ship is sent it or one that's needed as soon, unless its window is
  // full or a hold stops that chart. A hold never stops a fold that's paid for.
  claim if was_in_step and succeeds {
    every name: Name {
      if (old self).is_waiting_for(state, name) and not @is_stopped_by_hold(state, name) {
        match result {
          some(message) => (old self).rank(message.chart()) <= (old self).rank(name)
          none => (old @in_flight).is_full()
        }
      }
    }
  }

  // **Held.** A chart is named only if it doesn't fit, with its true size, and only once.
  claim if was_in_step and succeeds and result is some(:held(name, bytes)) {
    @is_held(state, name)
      and bytes == @price(state, name)
      and @has_named(name)
      and not (old self).has_named(name)
  }

  // **Once for each hold.** A chart counts as named from its HELD until its next update.
  claim if succeeds {
    every name: Name {
      @has_named(name)
        == if result is some(message) and message.chart() == name {
          message is :held(_, _)
        } else {
          (old self).has_named(name)
        }
    }
  }

  // **Never more than allowed.** Each update's line comes off the allowance, which is never
  // below 0.
  claim if succeeds { (@allowed() is none) == ((old self).allowed() is none) }
  claim if succeeds and (old self).allowed() is some(earlier) {
    @allowed() == earlier - if result is some(:update(sent)) { protocol.line_size(sent) } else { 0 }
  }

  // **Paid for whole.** Under a cap, a fold is paid for from its first line until its last, and
  // what was paid always covers the next line.
  claim if succeeds and @allowance is not none {
    every name: Name {
      if result is some(:update(sent)) and sent.chart == name {
        (@paid_for(name) is not none) == (sent.bookmark is :partway(_, _))
          and (@paid_for(name)?.form else sent.form) == sent.form
      } else {
        @paid_for(name) == (old self).paid_for(name)
      }
    }
  }

  // **As quoted.** For a ship that asks for folds, each update takes one line, and that line's
  // bytes, off its chart's quote.
  claim if was_in_step
      and succeeds
      and @asked_folds is some(limit)
      and result is some(:update(sent))
      and (old self).bookmark(sent.chart) is some(from) {
    (old self).total(state, sent.chart, from, limit)
      .is_one_line_more_than(@total(state, sent.chart, sent.bookmark, limit), bytes_of(sent, state))
  }

  is_late = @in_flight.time_left(heard_until) is some(left) and left <= 0s
  var chart_name = @find_next(state) else {
    @is_slow = is_late
    return none
  }

  if is_late { @is_slow = true }
  prove if was_in_step { @is_in_step(state) and @is_waiting_for(state, chart_name) }
  if not @in_flight.has_room() { return none }
  work = @work_for(state, chart_name)
  @admit(state, chart_name, sendable, work, edit budget)
  if @pay_for(state, chart_name) is some(unpaid) {
    if @hold(state, unpaid) { return :held(unpaid.chart, unpaid.cost.bytes) }
    chart_name = try @find_paid()
    proof if was_in_step { paid_fold_may_go(self, state, chart_name) }

    // One turn covers both, or a busy office could have every turn go on the held chart.
    more_work = if turns.is_long(work) { 0 } else { @work_for(state, chart_name) }
    @admit(state, chart_name, sendable, more_work, edit budget)
  }

  prove if was_in_step { @may_send(state, chart_name) }
  :update(@send_from(state, chart_name))
}

// Finds the chart that's needed soonest among those that are behind.
fn Feed.find_next(edit self, state: State) -> Name? {
  claim identical(self, Feed { ..old self, agenda: @agenda })
  claim every name: Name {
    @bookmark(name) == (old self).bookmark(name) and @rank(name) == (old self).rank(name)
  }

  claim if (old self).is_in_step(state) { @is_in_step(state) }
  claim if (old self).is_in_step(state) and result is some(name) { @is_waiting_for(state, name) }
  claim if (old self).is_in_step(state) {
    every other: Name {
      if @is_waiting_for(state, other) { result is some(name) and @rank(name) <= @rank(other) }
    }
  }

  @agenda.take_in(state)
  @agenda.first()
}

// Finds the one that's needed soonest among those whose folds are paid for.
fn Feed.find_paid(self) -> Name? {
  claim if result is some(name) { @paid_for(name) is not none }
  claim every other: Name {
    if @paid_for(other) is not none and @bookmark(other) is not none {
      result is some(name) and @rank(name) <= @rank(other)
    }
  }

  @paid_charts().first()
}
