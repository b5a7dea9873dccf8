// Why publishing keeps the saved state valid.
part of state

proof fn log_is_known(state: State, chart_name: Name, log: [Correction], count: Int) {
  require every number: Int {
    state.corrections.row((chart_name, number)) == log.get(number - 1)
  }

  require 0 <= count <= log.size, count <= Int.max_value()
  claim state.log_up_to(chart_name, count) == log[..count]

  if count > 0 { log_is_known(state, chart_name, log, count - 1) }
}

proof fn holds_just_its_log(state: State, chart_name: Name, log: [Correction]) {
  require state.holds(chart_name, log), log.size <= Int.max_value()
  claim state.log(chart_name) == log

  log_is_known(state, chart_name, log, log.size)
}

proof fn stays_valid(earlier: State, later: State, chart_name: Name, correction: Correction) {
  spec was = earlier.log(chart_name)
  spec change = correction.change

  require earlier.is_valid(), was.size < Int.max_value()
  require fits(charted(was), change), change.action is not :replace(_)
  require correction.before == earlier.features.row((chart_name, change.feature))
  require identical(later.seals, earlier.seals)
  require later.corrections.differs_only_at(earlier.corrections, (chart_name, was.size + 1))
  require later.corrections.row((chart_name, was.size + 1)) == correction
  require later.features.differs_only_at(earlier.features, (chart_name, change.feature))
  require later.features.row((chart_name, change.feature))
    == meaning.changed(charted(was), change).get(change.feature)

  claim later.log(chart_name) == was + [correction]
  claim every other: Name {
    other == chart_name or later.log(other) == earlier.log(other)
  }

  claim later.is_valid()

  prove earlier.holds(chart_name, was)
  seal_book.outlasts_new_corrections(earlier.seals, chart_name, was, was + [correction])
  prove later.holds(chart_name, was + [correction])
  holds_just_its_log(later, chart_name, was + [correction])
  prove every other: Name {
    if other != chart_name { later.holds(other, earlier.log(other)) }
  }

  prove every other: Name {
    if other != chart_name { later.log(other) == earlier.log(other) }
  } by {
    holds_just_its_log(later, other, earlier.log(other))
  }
}

proof fn reports_it(earlier: State, later: State, chart_name: Name) {
  spec count = earlier.correction_count()

  require later.correction_count() == count + 1, later.news.row(count) == chart_name
  require every at in 0..count {
    later.news.row(at) is none or later.news.row(at) == earlier.news.row(at)
  }

  require every other: Name {
    other == chart_name or later.log(other) == earlier.log(other)
  }

  claim later.has_news_since(earlier)
}

// Only what's unsaved has changed, and the seal book still agrees with each log.
proof fn keeps_its_logs(earlier: State, later: State) {
  require earlier.is_valid(),
    identical(later, State { ..earlier, seals: later.seals, news: later.news })
  require every chart_name: Name { later.seals.agrees_with(chart_name, earlier.log(chart_name)) }
  claim later.has_logs_of(earlier), later.is_valid()
}

// The index has a row under a feature's name exactly when another feature refers to it.
proof fn index_finds_references(state: State, chart_name: Name, name: Name) {
  spec rows = state.features.rows_with(it => it.refers_to, (chart_name, name))
  spec chart = charted(state.log(chart_name))

  require state.is_valid()

  claim if rows.size() > 0 {
    not every other: Name { not refers_to(chart, other, name) }
  }

  if rows.keys().first() is some(key) {
    prove rows.has(key)
    prove refers_to(chart, key.1, name)
  }
}
