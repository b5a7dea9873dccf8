// Why each update takes a ship from one bookmark to the next.
part of progress

// New corrections make no difference to a fold of earlier ones.
pub proof fn folds_alike(log: [Correction], later: [Correction], span: Span) {
  require log.is_prefix_of(later), span.last <= log.size
  claim identical(folding_of(later, span), folding_of(log, span))

  prove later[..span.first - 1] == log[..span.first - 1]
  prove later[span.first - 1..span.last] == log[span.first - 1..span.last]
}

spec fn leads(
  log: [Correction],
  from: Bookmark,
  chart: Chart,
  update: Update,
  to: Bookmark,
) -> Bool {
  is_within(log, to)
    and can_apply(chart, update)
    and is_chart_at(log, to, updated(chart, update))
    and every number: Int {
      (if is_accounted_for(log, to, number) { 1 } else { 0 })
        == update.numbers.count_of(number) + if is_accounted_for(log, from, number) { 1 } else { 0 }
    }
}

proof fn moves_on_unchanged(
  log: [Correction],
  number: Size,
  chart: Chart,
  update: Update,
  to: Bookmark,
) {
  require is_log(log), is_chart_at(log, :complete(number), chart)
  require is_next_unchanged(log, :complete(number), update, to)
  claim leads(log, :complete(number), chart, update, to)

  meaning.prefix_is_log(log, number + 1)
  prove log[..number + 1][..number] == log[..number]
  prove identical(charted(log[..number + 1]), updated(charted(log[..number]), update))
  meaning.acts_alike(charted(log[..number]), chart, update)
}

proof fn turns_are_in_range(folding: Folding, name: Name) {
  require folding.size() >= 1
  claim 0 <= folding.turn(name) < folding.size()
}

proof fn moves_on_in_fold(
  log: [Correction],
  span: Span,
  applied: Size,
  chart: Chart,
  update: Update,
  to: Bookmark,
) {
  require is_log(log), is_chart_at(log, :partway(span, applied), chart)
  require is_next_in_fold(log, span, applied, update, to)
  claim leads(log, :partway(span, applied), chart, update, to)

  spec folding = folding_of(log, span)
  unfold folding.has_update(applied, update)
  meaning.slice_is_history(log, span.first - 1, span.last)
  prove folding.shows(updated(chart, update), applied + 1)
  prove every name: Name { 0 <= folding.turn(name) < folding.size() } by {
    turns_are_in_range(folding, name)
  }
}

// Being at the start of a fold is the same as having all that's before it.
proof fn is_at_its_start(log: [Correction], number: Size, span: Span, chart: Chart) {
  require span.first == number + 1, span.last <= log.size, folding_of(log, span).size() >= 1
  require is_chart_at(log, :complete(number), chart)
  claim is_chart_at(log, :partway(span, 0), chart)
  claim every it: Int {
    is_accounted_for(log, :partway(span, 0), it) == is_accounted_for(log, :complete(number), it)
  }

  prove every name: Name { folding_of(log, span).turn(name) >= 0 } by {
    turns_are_in_range(folding_of(log, span), name)
  }
}

proof fn moves_on(log: [Correction], from: Bookmark, chart: Chart, update: Update, to: Bookmark) {
  require is_log(log), is_chart_at(log, from, chart), is_next(log, from, update, to)
  claim leads(log, from, chart, update, to)

  if from is :partway(span, applied) { moves_on_in_fold(log, span, applied, chart, update, to) }
  if from is :complete(number) {
    if is_next_unchanged(log, from, update, to) {
      moves_on_unchanged(log, number, chart, update, to)
    } else {
      spec span = Span { first: number + 1, last: min(log.size, number + longest_fold) }
      unfold folding_of(log, span).has_update(0, update)
      is_at_its_start(log, number, span, chart)
      moves_on_in_fold(log, span, 0, chart, update, to)
    }
  }
}
