// Why a short line loses nothing: its words can be told apart, and each can be restored.
part of protocol

proof fn bookmark_is_restored(from: Bookmark, saved: Str, to: Bookmark, its_seal: Seal) {
  require if to is :partway(span, applied) and applied >= 2 {
    from is :partway(same, _) and same == span and saved == format_sealed_bookmark(from, its_seal)
  }

  claim whole_bookmark(bookmark_word(to, its_seal, :short), saved)
    == bookmark_word(to, its_seal, :full)
}

proof fn line_is_restored(sent: Delivery, saved: Str) {
  require sent.form is :short
  require whole_bookmark(bookmark_word(sent.bookmark, sent.seal, :short), saved)
    == bookmark_word(sent.bookmark, sent.seal, :full)
  claim lengthened(format_delivery(sent), saved)
    == format_delivery(Delivery { ..sent, form: :full })

  spec letter = first_word(sent.update, :short)
  spec place = bookmark_word(sent.bookmark, sent.seal, :short)
  spec rest = format_numbers(sent.update.numbers)
    + if sent.update.change is some(change) { " " + format_change(change) } else { "" }
  prove format_delivery(sent) == letter + " " + sent.chart + " " + place + " " + rest
  prove format_delivery(Delivery { ..sent, form: :full })
    == kind_of(letter) + " " + sent.chart + " " + whole_bookmark(place, saved) + " " + rest
  words_are_found(letter, sent.chart, place, rest, saved)
}

proof fn words_are_found(letter: [u8], chart_name: [u8], place: [u8], rest: [u8], saved: [u8]) {
  require not letter.has(' '), not chart_name.has(' '), not place.has(' ')
  claim lengthened(letter + " " + chart_name + " " + place + " " + rest, saved)
    == kind_of(letter) + " " + chart_name + " " + whole_bookmark(place, saved) + " " + rest
}
