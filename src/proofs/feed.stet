// How the list of subscriptions stands for each chart's bookmark.
part of feed

spec fn has_no_repeats(subscriptions: [Subscription]) -> Bool {
  every j in 0..subscriptions.size {
    every i in 0..j { subscriptions[i].chart != subscriptions[j].chart }
  }
}

spec fn bookmark_in(subscriptions: [Subscription], chart_name: Name) -> Bookmark? {
  subscriptions.first_where(it => it.chart == chart_name)?.bookmark
}
