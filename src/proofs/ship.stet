// How `follow` shows that the feed stays in step with the store, from one step to the next.
part of ship

// The feed is in step with the state that was read last, or with any at all until one has been.
spec fn keeps_up_with_store(ship_feed: Feed) -> Bool {
  if not is_store_sound() {
    true
  } else if Database<State>.state called {
    last Database<State>.state(_) returned state and ship_feed.is_in_step(state)
  } else {
    every state: State {
      if state.is_valid() { ship_feed.is_in_step(state) }
    }
  }
}

// A feed that was in step with the states that have been read since is in step with the last of
// them.
spec fn has_kept_in_step(earlier: Feed, later: Feed) -> Bool {
  if not Database<State>.state called {
    every state: State {
      if earlier.is_in_step(state) { later.is_in_step(state) }
    }
  } else if is_store_sound()
      and every Database<State>.state(_) returned state { earlier.is_in_step(state) } {
    last Database<State>.state(_) returned state and later.is_in_step(state)
  } else {
    true
  }
}
