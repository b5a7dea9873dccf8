// Why each update takes a ship from one bookmark to the next.
part of progress

spec fn leads(
  log: [Correction],
  from: Bookmark,
  chart: Chart,
  update: Update,
  to: Bookmark,
) -> Bool {
  is_within(log, to)
    and can_apply(chart, update)
    and is_chart_at(log, to, updated(chart, update))
    and every number: Int {
      (if is_accounted_for(log, to, number) { 1 } else { 0 })
        == update.numbers.count_of(number) + if is_accounted_for(log, from, number) { 1 } else { 0 }
    }
}

proof fn moves_on_unchanged(
  log: [Correction],
  number: Size,
  chart: Chart,
  update: Update,
  to: Bookmark,
) {
  require is_log(log), is_chart_at(log, :complete(number), chart)
  require is_next_unchanged(log, :complete(number), update, to)
  claim leads(log, :complete(number), chart, update, to)
}

proof fn moves_on_in_fold(
  log: [Correction],
  span: Span,
  applied: Size,
  chart: Chart,
  update: Update,
  to: Bookmark,
) {
  require is_log(log), is_chart_at(log, :partway(span, applied), chart)
  require is_next_in_fold(log, span, applied, update, to)
  claim leads(log, :partway(span, applied), chart, update, to)

  meaning.slice_is_history(log, span.first - 1, span.last)
}

proof fn moves_on(log: [Correction], from: Bookmark, chart: Chart, update: Update, to: Bookmark) {
  require is_log(log), is_chart_at(log, from, chart), is_next(log, from, update, to)
  claim leads(log, from, chart, update, to)

  if from is :partway(span, applied) { moves_on_in_fold(log, span, applied, chart, update, to) }
  if from is :complete(number) {
    if is_next_unchanged(log, from, update, to) {
      moves_on_unchanged(log, number, chart, update, to)
    } else {
      // Having all that's before a fold is the same as having applied none of it.
      spec span = Span { first: number + 1, last: min(log.size, reach_of(to)) }
      moves_on_in_fold(log, span, 0, chart, update, to)
    }
  }
}
