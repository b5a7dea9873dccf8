import ./model

// Reads a change as the office would publish it. Other modules' tests use this too.
pub fn parse_change(text: Str) -> Change {
  :publish(_, _, change) =
    parse_office_request("PUBLISH dover 1 {text}") else panic("that's a PUBLISH")
  change
}

test "each kind of change is read" {
  position = Position { latitude: 51.125, longitude: -1.5 }
  feature = Feature { position, description: "Fl R 4s", references: ["b1", "b2"] }
  expect parse_change("ADD l1 51.125 -1.5 b1,b2 Fl  R 4s")
    == Change { feature: "l1", action: :add(feature) }
  expect parse_change("MOVE l1 51.125000 -1.50").action == :move(position)
  expect parse_change("ALTER l1 bouée").action == :alter("bouée")
  expect parse_change("REMOVE l1").action == :remove
}

test "the limits themselves are allowed" {
  _ = parse_change("ADD {"n".repeat(32)} -90 180 a,b,c,d,e,f,g,h {"d".repeat(200)}")
}

test "a malformed change is rejected" {
  for text in [
    "",
    "REMOVE",
    "REMOVE b1 now",
    "REMOVE -",
    "REMOVE a,b",
    "REMOVE {"n".repeat(33)}",
    "SINK b1",
    "REPLACE b1 0 0 - buoy",
    "MOVE b1 51",
    "MOVE b1 90.000001 0",
    "MOVE b1 0 -180.000001",
    "MOVE b1 0.0000001 0",
    "MOVE b1 north west",
    "ALTER b1",
    "ALTER b1 {"d".repeat(201)}",
    "ALTER b1 red\u{1b}[2J",
    "ADD b1 0 0 -",
    "ADD b1 0 0 a,,b buoy",
    "ADD b1 0 0 a,b,c,d,e,f,g,h,i buoy",
  ] {
    expect parse_change(text) fails :bad
  }
}

// It's digits, with at most a sign before them and one point among them.
fn is_plain_decimal(word: Str) -> Bool {
  (whole, fraction) = (word.strip_prefix("-") else word.strip_prefix("+") else word).cut('.')
  "{whole}{fraction else ""}".parse_digits(10) is not none
}

test "a word is taken for degrees exactly when it's a plain decimal" {
  var words: List<Text> = [""]
  for _ in 0..4 {
    words = words.flat_map(word => "019+-.,_eExN'°".char_list().map(char => "{word}{char}"))
    misread = words.filter(word => {
      found = some(parse_degrees(word)) catch _ { none }
      found.map(degrees => degrees.text().to_float())
        != if is_plain_decimal(word) { some(word.to_float()) } else { none }
    })

    expect misread == []
  }
}

test "a correction's number is a positive whole number" {
  number = each("0", "-1", "1.0", "9223372036854775808")
  expect parse_office_request("PUBLISH dover {number} REMOVE b1") fails :bad
}

test "a change is written as it was read" {
  text = each(
    "ADD l1 51.125 -1.5 b1,b2 Fl R 4s",
    "ADD b1 -90 180 - - buoy",
    "MOVE b1 0 -0.000001",
    "ALTER b1 bouée",
    "REMOVE b1",
  )
  expect format_change(parse_change(text)) == text
}

test "every position reads back the same" (position: Position) {
  change = Change { feature: "b1", action: :move(position) }
  expect parse_change(format_change(change)) == change
}

expect format_numbers([5]) == "5"
expect format_numbers([1, 2, 4, 7, 8, 9, 11]) == "1-2,4,7-9,11"

// Reads a list of numbers as README.md tells a ship to.
fn read_numbers(text: Str) -> List<Int> {
  var numbers = List<Int>()
  for run in text.split(',') {
    (first, last) = run.cut('-')
    for number in parse_number(first)..=parse_number(last else first) { numbers.push(number) }
  }

  numbers
}

test "every set of ten numbers is listed exactly" {
  lowest = each(1, 95, (1 << 50) - 9)
  for bits in 1..1 << 10 {
    numbers = List.filled_by(10, i => i).filter(i => ((bits >> i) & 1) == 1).map(i => lowest + i)
    expect read_numbers(format_numbers(numbers)) == numbers
  }
}

test "whatever the office describes reaches a ship as one line, and reads back the same" (
  description: Text,
  position: Position,
) {
  text = "ADD l1 {format_position(position)} b1,b2 light {description}"
  change = parse_change(text) catch :bad { return }
  line = format_change(change)
  expect line.words().list() == text.words().list()
  expect not line.contains("\n") and not line.contains("\r")
  expect parse_change(line) == change
}

test "a short line has one letter for its kind, and just the count of a bookmark from 2 on" {
  span = Span { first: 21, last: 90 }
  (bookmark, full_bookmark, short_bookmark) = each(
    (Bookmark.complete(2), "2~i9t4so", "2~i9t4so"),
    (Bookmark.partway(span, 1), "21-90/1~i9t4so", "21-90/1~i9t4so"),
    (Bookmark.partway(span, 2), "21-90/2~i9t4so", "/2"),
    (Bookmark.partway(span, 10), "21-90/10~i9t4so", "/10"),
  )
  change = parse_change("ALTER b1 D /2 1-6/2~i9t4so")
  (update, word, letter, rest) = each(
    (Update { numbers: [22], change }, "DELIVERED", "D", "22 ALTER b1 D /2 1-6/2~i9t4so"),
    (Update { numbers: [22, 25], change }, "FOLDED", "F", "22,25 ALTER b1 D /2 1-6/2~i9t4so"),
    (Update { numbers: [22], change: none }, "CANCELED", "C", "22"),
  )

  delivery = Delivery { chart: "D", bookmark, seal: "i9t4so", update, form: :full }
  (full, short) =
    (format_delivery(delivery), format_delivery(Delivery { ..delivery, form: :short }))
  expect full == "{word} D {full_bookmark} {rest}"
  expect short == "{letter} D {short_bookmark} {rest}"
  expect model.shortened(full) == short and model.lengthened(short, "21-90/1~i9t4so") == full
}

test "no kind of line break can be put in a description" {
  expect parse_change("ALTER b1 red{each("\u{85}", "\u{2028}", "\u{2029}", "\0")}buoy") fails :bad
}

test "a line that isn't UTF-8 isn't a command" {
  expect parse_office_request(concat(["PUBLISH dover 1 ALTER b1 ", [u8(0xff)]])) fails :unknown
}
