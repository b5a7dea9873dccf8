// The saved data: every correction that has been published, and the charts as they now stand.
part proofs/state

import server/saved_state
import server/store
import ./chart { Change, Correction, Feature, Name }
import ./meaning { Chart, charted, fits, is_history, is_log, refers_to, slice_is_history }
import ./rejection { Rejection }
import ./seal { Digest, Seal, digest_of, seal_of }
import ./seal_book { SealBook }

// A chart with no more corrections than this is left out of the seal book. Its page would take more
// memory than they do, and its seals are quick to work out.
const max_unbooked = 8

// A ship that has missed more corrections than this looks at each of its charts instead.
const max_news = 1_000

// A chart's name, and the name of a feature on it.
type FeatureKey = (Name, Name)

pub type Batch = store.Range<(Name, Int)>

data FeatureIndexes { refers_to: store.Index<FeatureKey> }

FeatureIndexes is store.Indexes<FeatureKey, Feature> {
  fn add_keys(edit self, key: FeatureKey, feature: Feature) {
    claim every other: FeatureKey {
      @refers_to.has(other)
        == ((old @refers_to).has(other) or (other.0 == key.0 and feature.references.has(other.1)))
    }

    for name in feature.references { @refers_to.add((key.0, name)) }
  }
}

pub type State {
  // By chart and number. Each chart's numbers count from 1, with no gaps.
  corrections: store.Table<(Name, Int), Correction> = store.Table(),
  features: store.Table<FeatureKey, Feature, store.InMemory, FeatureIndexes> = store.Table(),
  seals: SealBook = SealBook(),
  // The chart of each of the latest corrections, by how many corrections there were before it.
  news: store.Table<Int, Name, store.Unsaved> = store.Table(),
}

pub State is store.Tables

pub const database = saved_state.Database<State>.new()

pub fn State.new() -> State { State {} }

pub State is saved_state.Stored {
  fn rules(before: State, after: State, edit tx: saved_state.Tx) {
    is_log_intact = after.corrections.all_old_rows(before.corrections, _ => false)
    kept_log_intact =
      tx.keeps_rule("a published correction is never changed or removed", is_log_intact)
    proved require kept_log_intact

    // A new State is valid, and every change keeps it so. Only tests may skip this.
    if not tx.skips_proof {
      proved require if before.is_valid() { after.is_valid() and after.follows(before) }
    }
  }
}

// A chart's saved corrections, in the order of their numbers.
pub spec fn State.log(self, chart_name: Name) -> [Correction] {
  opaque
  @log_up_to(chart_name, @corrections.count_in(:under(chart_name)))
}

spec fn State.log_up_to(self, chart_name: Name, number: Int) -> [Correction] {
  if not 1 <= number <= Int.max_value() { return [] }
  correction = @corrections.row((chart_name, number)) else return []
  @log_up_to(chart_name, number - 1) + [correction]
}

// Each chart's log has no gaps, is one that the office could have published, and leads to the saved
// features and to any seals that are booked.
pub spec fn State.is_valid(self) -> Bool {
  every chart_name: Name { @holds(chart_name, @log(chart_name)) }
}

spec fn State.holds(self, chart_name: Name, log: [Correction]) -> Bool {
  is_log(log)
    and @corrections.count_in(:under(chart_name)) == log.size
    and (every number: Int {
      @corrections.row((chart_name, number)) == log.get(number - 1)
    })
    and (every name: Name { @features.row((chart_name, name)) == charted(log).get(name) })
    and @seals.agrees_with(chart_name, log)
}

spec fn State.has_logs_of(self, other: State) -> Bool {
  every chart_name: Name { @log(chart_name) == other.log(chart_name) }
}

// Every correction and feature is the same. Only the seal book, which isn't saved, may differ.
pub spec fn State.has_saved_data_of(self, other: State) -> Bool {
  identical(self, State { ..other, seals: @seals })
}

// One of the corrections after the first `count` is to this chart, or has been forgotten.
pub spec fn State.may_have_corrected(self, chart_name: Name, count: Int) -> Bool {
  any at in count..@correction_count() { (@news.row(at) else chart_name) == chart_name }
}

// Since `earlier`, corrections have only been added, and the news leaves out none of them.
pub spec fn State.follows(self, earlier: State) -> Bool {
  (every chart_name: Name { earlier.log(chart_name).is_prefix_of(@log(chart_name)) })
    and @has_news_since(earlier)
}

pub spec fn State.has_news_since(self, earlier: State) -> Bool {
  earlier.correction_count() <= @correction_count() and every chart_name: Name {
    every count in 0..=earlier.correction_count() {
      if earlier.may_have_corrected(chart_name, count)
          or @log(chart_name).size != earlier.log(chart_name).size {
        @may_have_corrected(chart_name, count)
      }
    }
  }
}

pub proof fn new_state_is_valid() { claim State.new().is_valid() }

// A restart gives back all but the seal book and the news.
pub proof fn loaded_state_is_valid(saved: State) {
  spec loaded = State { ..saved, seals: SealBook(), news: State.new().news }

  require saved.is_valid()

  claim loaded.is_valid() and loaded.has_logs_of(saved)

  keeps_its_logs(saved, loaded)
}

// Returns the number of a chart's latest correction, or 0 if it has none.
pub fn State.latest(self, chart_name: Name) -> Int {
  claim if @is_valid() { result == @log(chart_name).size }

  @corrections.count_under(chart_name)
}

// Returns how many corrections there are, to all charts.
pub fn State.correction_count(self) -> Size { @corrections.size() }

// Returns the chart of each correction after the first `count`, to all charts. It's none if they
// aren't all remembered, or if there are too many to be of use.
pub fn State.corrected_since(self, count: Size, at_most: Size = max_news) -> List<Name>? {
  claim if result is some(charts) {
    every chart_name: Name {
      if @may_have_corrected(chart_name, count) { charts.has(chart_name) }
    }
  }

  if @correction_count() - count > at_most { return none }
  var charts = List<Name>()
  for at in count..@correction_count() { charts.push(try @news.get(at)) }

  charts
}

pub fn State.is_published(self, chart_name: Name, number: Int) -> Bool {
  claim if @is_valid() { result == (1 <= number <= @log(chart_name).size) }

  @corrections.has((chart_name, number))
}

pub fn State.correction(self, chart_name: Name, number: Int) -> Correction {
  claim if @is_valid() { @log(chart_name).get(number - 1) == result }

  @corrections.get((chart_name, number)) else panic("callers only ask for what's published")
}

// Both numbers are included.
pub fn State.corrections_between(
  self,
  chart_name: Name,
  first: Int,
  last: Int,
) -> List<Correction> {
  spec is_in_log = @is_valid() and 1 <= first <= last <= @log(chart_name).size
  claim if is_in_log { result == @log(chart_name)[first - 1..last] }

  // This is what a fold's claims ask of its queue.
  claim if is_in_log { is_history(charted(@log(chart_name)[..first - 1]), result) } by {
    slice_is_history(@log(chart_name), first - 1, last)
  }

  @walk_between(chart_name, first, last)
}

// This is a loop because a proof doesn't know the order of a narrowed walk's `values()`.
fn State.walk_between(self, chart_name: Name, first: Int, last: Int) -> List<Correction> {
  spec has_no_gap = first <= last
    and every number in first..=last { @corrections.row((chart_name, number)) is not none }
  claim if has_no_gap { result.size == last - first + 1 }
  claim if has_no_gap {
    every at, correction in result { @corrections.row((chart_name, first + at)) == correction }
  }

  var queue = List<Correction>()
  for row in @corrections.all().from((chart_name, first)).through((chart_name, last)) {
    spec next = first + queue.size

    // The rows that are left are those from `next` to `last`, and the queue has those before.
    invariant every key: (Name, Int) {
      if _rest.rows_left().has(key) { key.0 == chart_name and key.1 <= last }
    }

    invariant if has_no_gap {
      every key: (Name, Int) {
        if _rest.rows_left().has(key) { next <= key.1 }
      }
    }

    invariant if has_no_gap {
      every number in next..=last { _rest.rows_left().has((chart_name, number)) }
    }

    invariant if has_no_gap { next <= last + 1 }
    invariant if has_no_gap {
      every at, correction in queue { @corrections.row((chart_name, first + at)) == correction }
    }

    invariant if has_no_gap and next <= last { _rest.rows_left().has((chart_name, next)) }

    // The walk gives the least of them.
    spec key = row.key()
    prove key.0 == chart_name
    prove key.1 <= last
    prove if has_no_gap { key.1 >= first + queue.size }
    prove if has_no_gap { not ((chart_name, first + queue.size) < key) }
    prove if has_no_gap { key.1 <= first + queue.size }
    prove if has_no_gap { row.key() == (chart_name, first + queue.size) }
    queue.push(row.value())
  }

  queue
}

// Repeating a correction succeeds and does nothing, so an office that got no reply can try again.
pub fn State.publish(edit self, chart_name: Name, number: Int, change: Change) {
  spec was = (old self).log(chart_name)
  claim if (old self).is_valid() { @is_valid() and @has_news_since(old self) }
  claim if fails { identical(self, old self) }

  // Every correction that's next and fits is accepted, and so is a repeat. Nothing else is.
  claim if (old self).is_valid() {
    succeeds
      == (was.get(number - 1)?.change == change
        or (number == was.size + 1 and fits(charted(was), change)))
  }

  // It's then in the log once, under its own number, and nothing else has changed.
  claim if (old self).is_valid() and succeeds {
    was.is_prefix_of(@log(chart_name))
      and @log(chart_name).size == max(was.size, number)
      and @log(chart_name).get(number - 1)?.change == change
  }

  claim if (old self).is_valid() {
    every other: Name { other == chart_name or @log(other) == (old self).log(other) }
  }

  if @corrections.get((chart_name, number)) is some(published) {
    if published.change != change { fail Rejection.conflict }
    return
  }

  if number != @latest(chart_name) + 1 { fail Rejection.gap }
  @check_fits(chart_name, change)

  spec earlier = self
  @news.put(@correction_count(), chart_name)
  @news.remove(@correction_count() - max_news)
  key = (chart_name, change.feature)
  before = @features.get(key)
  spec correction = Correction { change, before }
  @corrections.insert((chart_name, number), Correction { change, before })
  match change.action.applied_to(before) {
    some(feature) => @features.put(key, feature)
    none => @features.remove(key)
  }

  proof if earlier.is_valid() { stays_valid(earlier, self, chart_name, correction) }
  @book_seal(chart_name, number)
  proof if earlier.is_valid() { reports_it(earlier, self, chart_name) }
}

fn State.check_fits(self, chart_name: Name, change: Change) {
  claim if @is_valid() { succeeds == fits(charted(@log(chart_name)), change) }
  claim change.action is not :replace(_)

  key = (chart_name, change.feature)
  match change.action {
    :add(feature) => {
      if @features.has(key) { fail Rejection.exists }
      if not feature.references.all(name => @features.has((chart_name, name))) {
        fail Rejection.dangling
      }
    }
    :move(_) | :alter(_) => if not @features.has(key) { fail Rejection.missing }
    :remove => {
      if not @features.has(key) { fail Rejection.missing }
      proof if @is_valid() { index_finds_references(self, chart_name, change.feature) }
      if @features.count_by(it => it.refers_to, key) > 0 { fail Rejection.referred }
    }
    :replace(_) => panic("the office's requests have no REPLACE")
  }
}

// ## Seals

// Returns the seal of a chart's corrections from 1 to `number`, which has to be published.
pub fn State.seal(self, chart_name: Name, number: Int) -> Seal {
  spec log = @log(chart_name)
  claim if @is_valid() and 1 <= number <= log.size { result == seal_of(log[..number]) }

  if @seals.find(chart_name, number) is some(packed) { return seal.unpack(packed) }
  var digest = Digest()
  for at in 0..number {
    invariant if @is_valid() and number <= log.size { digest == digest_of(log[..at]) }

    digest = digest.followed_by(@correction(chart_name, at + 1).change)
  }

  seal.unpack(digest.packed_seal())
}

// Cuts the corrections into batches that are small enough for one change each.
pub fn State.batches(self) -> List<Batch> { @corrections.split(:all) }

// The seal book isn't saved, so a state that has just been loaded needs this for each batch in
// turn.
pub fn State.book_seals(edit self, batch: Batch) {
  claim identical(self, State { ..old self, seals: @seals })
  claim if (old self).is_valid() { @is_valid() and @has_logs_of(old self) }

  for (chart_name, number) in @corrections.keys_in(batch) { @book_seal(chart_name, number) }
}

fn State.book_seal(edit self, chart_name: Name, number: Int) {
  claim identical(self, State { ..old self, seals: @seals })
  claim if (old self).is_valid() { @is_valid() and @has_logs_of(old self) }

  if number <= max_unbooked { return }
  booked = if number == max_unbooked + 1 { 0 } else { number - 1 }
  for at in booked..number {
    spec earlier = self
    @seals.add(chart_name, at + 1, @correction(chart_name, at + 1).change)
    proof if earlier.is_valid() { keeps_its_logs(earlier, self) }
  }
}
