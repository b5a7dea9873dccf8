// How a ship works out a full line from a short one, as README.md tells it to. This works on the
// text alone, and shares no code with what writes the lines.
part of protocol

import ./chart { Correction }
import ./progress { behind, is_diverged, is_next }
import ./seal { seal_of }

// `saved` is the ship's bookmark for the line's chart.
spec fn lengthened(line: [u8], saved: [u8]) -> [u8] {
  (letter, after_letter) = line.cut(' ')
  (chart_name, after_chart) = (after_letter else []).cut(' ')
  (place, rest) = (after_chart else []).cut(' ')
  kind_of(letter) + " " + chart_name + " " + whole_bookmark(place, saved) + " " + (rest else [])
}

spec fn kind_of(letter: [u8]) -> [u8] {
  if letter == "D" { return "DELIVERED" }
  if letter == "F" { return "FOLDED" }
  if letter == "C" { return "CANCELED" }
  []
}

spec fn whole_bookmark(place: [u8], saved: [u8]) -> [u8] {
  if not place.starts_with("/") { return place }
  saved.cut('/').0 + place + "~" + (saved.cut('~').1 else [])
}

// **Rule 12.** Take an update that comes after the ship's bookmark and is sealed, as `Feed.next`
// claims of each one. The ship works out exactly its full line, if it saved that bookmark with a
// seal that the broker accepts. Between folds, it doesn't matter what it saved.
pub proof fn gives_the_full_line(
  log: [Correction],
  from: Bookmark,
  saved_seal: Seal,
  saved: Str,
  sent: Delivery,
) {
  require is_next(log, from, sent.update, sent.bookmark)
  require sent.seal == seal_of(behind(log, sent.bookmark)), sent.form is :short
  require from is :complete(_)
    or (saved == format_sealed_bookmark(from, saved_seal)
      and not is_diverged(log, from, saved_seal))
  claim lengthened(format_delivery(sent), saved)
    == format_delivery(Delivery { ..sent, form: :full })

  bookmark_is_restored(from, saved, sent.bookmark, sent.seal)
  line_is_restored(sent, saved)
}
