// The saved data: every correction that has been published, and the charts as they now stand.
import server/saved_state
import server/store
import ./chart { Change, Correction, Feature, Name }
import ./rejection { Rejection }

// A chart's name, and the name of a feature on it.
type FeatureKey = (Name, Name)

data FeatureIndexes { refers_to: store.Index<FeatureKey> }

FeatureIndexes is store.Indexes<FeatureKey, Feature> {
  fn add_keys(edit self, key: FeatureKey, feature: Feature) {
    for name in feature.references { @refers_to.add((key.0, name)) }
  }
}

pub type State {
  // By chart and number. Each chart's numbers count from 1, with no gaps.
  corrections: store.Table<(Name, Int), Correction> = store.Table(),
  features: store.Table<FeatureKey, Feature, store.InMemory, FeatureIndexes> = store.Table(),
}

pub State is store.Tables

pub const database = saved_state.Database<State>.new()

pub fn State.new() -> State { State {} }

pub State is saved_state.Stored {
  fn rules(before: State, after: State, edit tx: saved_state.Tx) {
    is_log_intact = after.corrections.all_old_rows(before.corrections, _ => false)
    tx.guard_rule("a published correction is never changed or removed", is_log_intact)
  }
}

// Returns the number of a chart's latest correction, or 0 if it has none.
pub fn State.latest(self, chart_name: Name) -> Int { @corrections.count_under(chart_name) }

pub fn State.is_published(self, chart_name: Name, number: Int) -> Bool {
  @corrections.has((chart_name, number))
}

pub fn State.correction(self, chart_name: Name, number: Int) -> Correction {
  @corrections.get((chart_name, number)) else panic("callers only ask for what's published")
}

// Both numbers are included.
pub fn State.corrections_between(
  self,
  chart_name: Name,
  first: Int,
  last: Int,
) -> List<Correction> {
  @corrections.all().from((chart_name, first)).through((chart_name, last)).values()
}

// Repeating a correction succeeds and does nothing, so an office that got no reply can try again.
pub fn State.publish(edit self, chart_name: Name, number: Int, change: Change) {
  if @corrections.get((chart_name, number)) is some(published) {
    if published.change != change { fail Rejection.conflict }
    return
  }

  if number != @latest(chart_name) + 1 { fail Rejection.gap }
  @check_fits(chart_name, change)

  key = (chart_name, change.feature)
  before = @features.get(key)
  @corrections.insert((chart_name, number), Correction { change, before })
  match change.action.applied_to(before) {
    some(feature) => @features.put(key, feature)
    none => @features.remove(key)
  }
}

fn State.check_fits(self, chart_name: Name, change: Change) {
  key = (chart_name, change.feature)
  match change.action {
    :add(feature) => {
      if @features.has(key) { fail Rejection.exists }
      if not feature.references.all(name => @features.has((chart_name, name))) {
        fail Rejection.dangling
      }
    }
    :move(_) | :alter(_) => if not @features.has(key) { fail Rejection.missing }
    :remove => {
      if not @features.has(key) { fail Rejection.missing }
      if @features.count_by(it => it.refers_to, key) > 0 { fail Rejection.referred }
    }
    :replace(_) => panic("the office's requests have no REPLACE")
  }
}
