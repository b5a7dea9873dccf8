// What a bookmark says about the ship that holds it, and what that ship may be sent next. The
// feed's claims are stated in these terms, and the lemmas here carry them over a ship's whole life.
part proofs/progress

import ./chart { Correction, Name }
import ./folding { Folding }
import ./meaning {
  Chart, after_updates, all_fit, blank, can_apply, charted, is_log, times_listed, updated,
}
import ./seal { Seal, seal_of }
import ./update { Bookmark, Span, Update }

// Ships may hold bookmarks for folds this long, so it can't be lowered.
pub const longest_fold = 10_000

pub spec fn folding_of(log: [Correction], span: Span) -> Folding {
  require span.last <= log.size

  Folding {
    start: charted(log[..span.first - 1]),
    queue: log[span.first - 1..span.last],
    first_number: span.first,
  }
}

// A ship can resume from this bookmark.
pub spec fn is_within(log: [Correction], bookmark: Bookmark) -> Bool {
  match bookmark {
    :complete(number) => number <= log.size
    :partway(span, applied) => {
      span.last <= log.size
        and span.last - span.first < longest_fold
        and applied < folding_of(log, span).size()
    }
  }
}

// ## Seals

// The corrections that a bookmark counts on, which end at its last number.
pub spec fn behind(log: [Correction], bookmark: Bookmark) -> [Correction] {
  log[..min(reach_of(bookmark), log.size)]
}

spec fn reach_of(bookmark: Bookmark) -> Int {
  match bookmark {
    :complete(number) => number
    :partway(span, _) => span.last
  }
}

// The log goes as far as the bookmark does, and has another seal there.
pub spec fn is_diverged(log: [Correction], bookmark: Bookmark, given: Seal?) -> Bool {
  given is some(its_seal)
    and 1 <= reach_of(bookmark) <= log.size
    and its_seal != seal_of(behind(log, bookmark))
}

// ## Where a ship is

pub spec fn is_up_to_date(log: [Correction], bookmark: Bookmark) -> Bool {
  bookmark is :complete(number) and number == log.size
}

pub spec fn is_chart_at(log: [Correction], bookmark: Bookmark, chart: Chart) -> Bool {
  match bookmark {
    :complete(number) => {
      number <= log.size
        and every name: Name { chart.get(name) == charted(log[..number]).get(name) }
    }
    :partway(span, applied) => span.last <= log.size and folding_of(log, span).shows(chart, applied)
  }
}

pub spec fn is_accounted_for(log: [Correction], bookmark: Bookmark, number: Int) -> Bool {
  match bookmark {
    :complete(last) => 1 <= number <= last
    :partway(span, applied) => {
      1 <= number < span.first
        or (span.last <= log.size
          and folding_of(log, span).turn_of_number(number) is some(turn)
          and turn < applied)
    }
  }
}

// These are rules 1 to 3 of NOTES.md, for a ship that began with a blank chart, has applied these
// updates, and holds this bookmark.
pub spec fn has_reached(log: [Correction], bookmark: Bookmark, received: [Update]) -> Bool {
  is_within(log, bookmark)
    and is_chart_at(log, bookmark, after_updates(blank(), received))
    and all_fit(blank(), received)
    and every number: Int {
      times_listed(received, number) == if is_accounted_for(log, bookmark, number) { 1 } else { 0 }
    }
}

// ## What it's sent next

// The update is the correction after `from`, as it was published.
pub spec fn is_next_unchanged(
  log: [Correction],
  from: Bookmark,
  update: Update,
  to: Bookmark,
) -> Bool {
  from is :complete(number)
    and log.get(number) is some(correction)
    and update.numbers == [number + 1]
    and update.change == correction.change
    and to is :complete(reached)
    and reached == number + 1
}

// The update is the one after `applied` others in this fold, and the bookmark moves on by just one.
pub spec fn is_next_in_fold(
  log: [Correction],
  span: Span,
  applied: Int,
  update: Update,
  to: Bookmark,
) -> Bool {
  span.last <= log.size
    and span.last - span.first < longest_fold
    and folding_of(log, span).has_update(applied, update)
    and match to {
      :complete(number) => number == span.last and applied + 1 == folding_of(log, span).size()
      :partway(same, count) =>
        same == span and count == applied + 1 and count < folding_of(log, span).size()
    }
}

// The update is the first in a fold of the `count` corrections after `from`, or of all that there
// are if that's fewer.
pub spec fn starts_fold(
  log: [Correction],
  from: Bookmark,
  count: Int,
  update: Update,
  to: Bookmark,
) -> Bool {
  :complete(number) = from else return false
  last = min(log.size, number + count)
  number < last <= 1 << 56 and is_next_in_fold(log, Span { first: number + 1, last }, 0, update, to)
}

pub spec fn is_next(log: [Correction], from: Bookmark, update: Update, to: Bookmark) -> Bool {
  match from {
    :complete(number) => {
      is_next_unchanged(log, from, update, to)
        or starts_fold(log, from, reach_of(to) - number, update, to)
    }
    :partway(span, applied) => is_next_in_fold(log, span, applied, update, to)
  }
}

// ## A ship's whole life
// None of this depends on a connection, so it holds however often the link drops.

pub proof fn starts_blank(log: [Correction]) { claim has_reached(log, :complete(0), []) }

pub spec fn keeps_a_ship_right(
  log: [Correction],
  from: Bookmark,
  update: Update,
  to: Bookmark,
) -> Bool {
  opaque
  every received: List<Update> {
    if has_reached(log, from, received) { has_reached(log, to, received + [update]) }
  }
}

pub proof fn next_is_right(log: [Correction], from: Bookmark, update: Update, to: Bookmark) {
  require is_log(log), is_next(log, from, update, to)
  claim keeps_a_ship_right(log, from, update, to)

  prove every received: List<Update> {
    if has_reached(log, from, received) { has_reached(log, to, received + [update]) }
  } by {
    moves_on(log, from, after_updates(blank(), received), update, to)
  }
}

pub proof fn outlasts_new_corrections(
  log: [Correction],
  later: [Correction],
  bookmark: Bookmark,
  received: [Update],
) {
  require log.is_prefix_of(later), has_reached(log, bookmark, received)
  claim has_reached(later, bookmark, received)
}

// **A seal covers enough.** Take a ship that was right by one log. By any other that has the same
// corrections behind its bookmark, it's right too, and hasn't diverged.
pub proof fn outlasts_a_restore(
  log: [Correction],
  other: [Correction],
  bookmark: Bookmark,
  received: [Update],
) {
  require has_reached(log, bookmark, received), behind(other, bookmark) == behind(log, bookmark)
  claim has_reached(other, bookmark, received)
  claim not is_diverged(other, bookmark, seal_of(behind(log, bookmark)))
}

// This spells out what that means for a ship that has caught up.
pub proof fn ends_up_right(log: [Correction], bookmark: Bookmark, received: [Update]) {
  require is_up_to_date(log, bookmark), has_reached(log, bookmark, received)
  claim every name: Name {
    after_updates(blank(), received).get(name) == charted(log).get(name)
  }

  claim every number: Int {
    times_listed(received, number) == if 1 <= number <= log.size { 1 } else { 0 }
  }
}
