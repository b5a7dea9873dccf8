// Reads the lines that clients send, and writes the updates that ships get. README.md describes
// them.
part short, proofs/short

import ./allowance { Cap }
import ./chart {
  Action, Change, Degrees, Description, Feature, Latitude, Longitude, Name, Position,
}
import ./rejection { Rejection }
import ./seal { Seal }
import ./update { Bookmark, FoldLimit, Form, Span, Update }

pub type Greeting = office(token: Text) | ship
pub type OfficeRequest = publish(chart: Name, number: Int, change: Change) | latest(chart: Name)

pub type ShipRequest =
  | subscribe(chart: Name, bookmark: Bookmark, seal: Seal?)
  | unsubscribe(chart: Name)
  | route(charts: List<Name>)
  | acknowledge(count: Size)
  | fold(limit: FoldLimit?)
  | quote(chart: Name, bookmark: Bookmark, seal: Seal?)
  | allow(cap: Cap?)
  | form(Form)

// An update, and the bookmark that the ship has reached once it has applied it, with its seal.
pub data Delivery { chart: Name, bookmark: Bookmark, seal: Seal, update: Update, form: Form }

// What a ship is sent without asking.
pub type Message = update(Delivery) | held(chart: Name, bytes: Size)

pub spec fn Message.chart(self) -> Name {
  match self {
    :update(delivery) => delivery.chart
    :held(chart_name, _) => chart_name
  }
}

// ## Reading

pub fn parse_greeting(line: [u8]) -> Greeting {
  match split_words(line)[..] {
    ["OFFICE", token] => :office(token)
    ["SHIP"] => :ship
    else => fail Rejection.unknown
  }
}

pub fn parse_office_request(line: [u8]) -> OfficeRequest {
  // `State.publish` would panic at one.
  claim if succeeds and result is :publish(_, _, change) { change.action is not :replace(_) }

  words = split_words(line)
  match words[..] {
    ["PUBLISH", chart_name, number, verb, feature, ..] => :publish(
      parse_name(chart_name),
      parse_positive(number),
      Change { feature: parse_name(feature), action: parse_action(verb, words[5..]) },
    )
    ["LATEST", chart_name] => :latest(parse_name(chart_name))
    ["PUBLISH" | "LATEST", ..] => fail Rejection.bad
    else => fail Rejection.unknown
  }
}

pub fn parse_ship_request(line: [u8]) -> ShipRequest {
  words = split_words(line)
  match words[..] {
    ["SUBSCRIBE", chart_name, word] => {
      (bookmark, its_seal) = parse_sealed_bookmark(word)
      :subscribe(parse_name(chart_name), bookmark, its_seal)
    }
    ["UNSUBSCRIBE", chart_name] => :unsubscribe(parse_name(chart_name))
    ["ROUTE", ..] => :route(words[1..].map(word => parse_name(word)))
    ["ACK", count] => :acknowledge(parse_positive(count))
    ["FOLD", "OFF"] => :fold(none)
    ["FOLD", limit] => :fold(FoldLimit.of(parse_number(limit)) else fail Rejection.bad)
    ["QUOTE", chart_name, word] => {
      (bookmark, its_seal) = parse_sealed_bookmark(word)
      :quote(parse_name(chart_name), bookmark, its_seal)
    }
    ["ALLOW", "ALL"] => :allow(none)
    ["ALLOW", cap] => :allow(Cap.of(parse_number(cap)) else fail Rejection.bad)
    ["SHORT", "ON"] => :form(:short)
    ["SHORT", "OFF"] => :form(:full)
    ["SUBSCRIBE" | "UNSUBSCRIBE" | "ACK" | "FOLD" | "QUOTE" | "ALLOW" | "SHORT", ..] => {
      fail Rejection.bad
    }
    else => fail Rejection.unknown
  }
}

fn split_words(line: [u8]) -> List<Str> { (line.utf8() else fail Rejection.unknown).words().list() }

fn parse_action(verb: Str, arguments: [Str]) -> Action {
  match (verb, arguments) {
    ("ADD", [latitude, longitude, references, ..]) => :add(Feature {
      position: parse_position(latitude, longitude),
      description: parse_description(arguments[3..]),
      references: parse_references(references),
    })
    ("MOVE", [latitude, longitude]) => :move(parse_position(latitude, longitude))
    ("ALTER", _) => :alter(parse_description(arguments))
    ("REMOVE", []) => :remove
    else => fail Rejection.bad
  }
}

fn parse_name(word: Str) -> Name { Name.of(word) else fail Rejection.bad }

fn parse_number(word: Str) -> Size {
  Size.of(word.parse_digits(10) else fail Rejection.bad) else fail Rejection.bad
}

fn parse_positive(word: Str) -> Size {
  number = parse_number(word)
  if number == 0 { fail Rejection.bad }
  number
}

// Reads a bookmark such as "17~k3f09a". One from an earlier release has no seal, and nor does 0.
fn parse_sealed_bookmark(word: Str) -> (Bookmark, Seal?) {
  (before_tilde, after_tilde) = word.cut('~')
  bookmark = parse_bookmark(before_tilde)
  seal_text = after_tilde else return (bookmark, none)
  if bookmark is :complete(0) { fail Rejection.bad }
  (bookmark, Seal.of(seal_text) else fail Rejection.bad)
}

// Reads a bookmark such as "17", or "18-40/3" for three updates into the fold of 18 to 40.
fn parse_bookmark(word: Str) -> Bookmark {
  (numbers, after_slash) = word.cut('/')
  applied = after_slash else return :complete(parse_number(word))
  (before_dash, after_dash) = numbers.cut('-')
  (first, last) = (parse_positive(before_dash), parse_positive(after_dash else fail Rejection.bad))
  if first > last { fail Rejection.bad }
  :partway(Span { first, last }, parse_positive(applied))
}

fn parse_degrees(word: Str) -> Degrees {
  // `read` allows an exponent, but "1E2" is likelier to be a slip for 1°2′ east than for 100.
  if word.has('e') or word.has('E') { fail Rejection.bad }
  Degrees.read(word) else fail Rejection.bad
}

fn parse_position(latitude: Str, longitude: Str) -> Position {
  Position {
    latitude: Latitude.of(parse_degrees(latitude)) else fail Rejection.bad,
    longitude: Longitude.of(parse_degrees(longitude)) else fail Rejection.bad,
  }
}

fn parse_description(words: [Str]) -> Description {
  Description.of(words.join(" ")) else fail Rejection.bad
}

fn parse_references(word: Str) -> List<Name> {
  if word == "-" { return [] }
  names = word.split(',').list()
  if names.size > chart.max_references { fail Rejection.bad }
  names.map(name => parse_name(name))
}

// ## Writing

// A line with a change has four spaces between its five parts, and then a newline.
const separators_size = 4 + 1

// Most lines fit in this many bytes, so that they needn't be moved as they grow.
const usual_line_size = 128

pub fn format_message(message: Message) -> Text {
  claim if message is :update(delivery) { result == format_delivery(delivery) }

  match message {
    :update(delivery) => format_delivery(delivery)
    :held(chart_name, bytes) => "HELD {chart_name} {bytes}"
  }
}

pub fn format_delivery(delivery: Delivery) -> Text {
  // The first word is true of the update. The fold's claims say what follows from each.
  spec has_change = delivery.update.change is not none
  spec has_one_number = delivery.update.numbers.size == 1
  spec is_full = delivery.form is :full
  claim result.starts_with("CANCELED ") == (is_full and not has_change)
  claim result.starts_with("DELIVERED ") == (is_full and has_change and has_one_number)
  claim result.starts_with("FOLDED ") == (is_full and has_change and not has_one_number)
  claim result.starts_with("C ") == (not is_full and not has_change)
  claim result.starts_with("D ") == (not is_full and has_change and has_one_number)
  claim result.starts_with("F ") == (not is_full and has_change and not has_one_number)
  claim result.size + 1 >= lasting_size(delivery.chart, delivery.update, delivery.form)

  Delivery { chart: chart_name, bookmark, seal: its_seal, update, form } = delivery
  var line = ""
  line.reserve(usual_line_size)
  line.add("{first_word(update, form)} {chart_name} {bookmark_word(bookmark, its_seal, form)} ")
  line.add(format_numbers(update.numbers))
  if update.change is some(change) { line.add(" {format_change(change)}") }
  line
}

fn first_word(update: Update, form: Form) -> Str {
  (full, short) = match update.change {
    none => ("CANCELED", "C")
    some(_) if update.numbers.size == 1 => ("DELIVERED", "D")
    some(_) => ("FOLDED", "F")
  }

  if form is :short { short } else { full }
}

// After a fold's first update, the ship's own bookmark has the span and the seal.
fn bookmark_word(bookmark: Bookmark, its_seal: Seal, form: Form) -> Text {
  if form is :short and bookmark is :partway(_, applied) and applied >= 2 { return "/{applied}" }
  format_sealed_bookmark(bookmark, its_seal)
}

// Returns how many bytes an update takes on the link, with its newline.
pub fn line_size(delivery: Delivery) -> Size { format_delivery(delivery).size + 1 }

// Returns that, and the update's `lasting_size`.
pub fn line_sizes(delivery: Delivery) -> (Size, Size) {
  claim result.0 == line_size(delivery)
  claim result.1 == lasting_size(delivery.chart, delivery.update, delivery.form)

  size = line_size(delivery)
  if delivery.update.change is none { return (size, 0) }
  bookmark_size = bookmark_word(delivery.bookmark, delivery.seal, delivery.form).size
  (size, size - bookmark_size + lasting_bookmark_size(delivery.form))
}

// The bytes that an update's line is sure to take in any fold, whatever its bookmark there. One
// with no change counts as 0, since a later fold may have no such line.
pub spec fn lasting_size(chart_name: Name, update: Update, form: Form) -> Int {
  opaque

  claim 0 <= result < 1 << 59

  change = update.change else return 0
  if format_numbers(update.numbers) returns numbers and format_change(change) returns text {
    words = first_word(update, form).size + chart_name.size + numbers.size + text.size
    return words + lasting_bookmark_size(form) + separators_size
  }

  0
}

// No bookmark is shorter than these.
fn lasting_bookmark_size(form: Form) -> Size {
  if form is :short { "/2".size } else { "1~abcdef".size }
}

fn format_sealed_bookmark(bookmark: Bookmark, its_seal: Seal) -> Text {
  "{format_bookmark(bookmark)}~{its_seal}"
}

fn format_bookmark(bookmark: Bookmark) -> Text {
  match bookmark {
    :complete(number) => "{number}"
    :partway(span, applied) => "{span.first}-{span.last}/{applied}"
  }
}

pub proof fn bookmark_reads_back(bookmark: Bookmark) {
  require bookmark is not :partway(_, 0)
  claim parse_bookmark(format_bookmark(bookmark)) == bookmark
}

pub proof fn sealed_bookmark_reads_back(bookmark: Bookmark, its_seal: Seal) {
  require bookmark is not :partway(_, 0), bookmark is not :complete(0)
  claim parse_sealed_bookmark(format_sealed_bookmark(bookmark, its_seal))
    == (bookmark, some(its_seal))
}

// Writes each run of consecutive numbers as a range, as in "3,7-9".
fn format_numbers(numbers: [Int]) -> Text {
  var runs = List<Text>(), start = 0
  for at, number in numbers {
    if numbers.get(at + 1) == number + 1 { continue }
    runs.push(if start == at { "{number}" } else { "{numbers[start]}-{number}" })
    start = at + 1
  }

  runs.join(",")
}

// Seals are made from this text, so any edit to it would have every saved one refused.
pub fn format_change(change: Change) -> Text {
  name = change.feature
  match change.action {
    :add(feature) => "ADD {name} {format_feature(feature)}"
    :move(position) => "MOVE {name} {format_position(position)}"
    :alter(description) => "ALTER {name} {description}"
    :remove => "REMOVE {name}"
    :replace(feature) => "REPLACE {name} {format_feature(feature)}"
  }
}

fn format_feature(feature: Feature) -> Text {
  references = if feature.references.is_empty() { "-" } else { feature.references.join(",") }
  "{format_position(feature.position)} {references} {feature.description}"
}

fn format_position(position: Position) -> Text {
  "{format_degrees(position.latitude)} {format_degrees(position.longitude)}"
}

fn format_degrees(degrees: Degrees) -> Text { degrees.text().without_trailing_zeros() }
