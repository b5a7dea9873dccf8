// A plain model of a chart, written from the spec and the protocol. It works on the text of each
// change, and shares no code with the broker.
import sha256
import sim

data Mark { position: Text, references: List<Text>, description: Text }

pub data Model { marks: Map<Text, Mark> = Map() }

// Returns false, and changes nothing, if the change doesn't fit the chart.
pub fn Model.apply(edit self, change: Str) -> Bool {
  words = change.words().list()
  name = words[1]
  if @marks.has(name) == (words[0] == "ADD") { return false }
  match words[0] {
    "ADD" | "REPLACE" => {
      references = if words[4] == "-" { [] } else { words[4].split(',').map(it => copy it) }
      if not references.all(it => @marks.has(it)) { return false }
      @marks[name] = Mark {
        position: words[2..4].join(" "),
        references,
        description: words[5..].join(" "),
      }
    }
    "MOVE" => @marks[name].position = words[2..].join(" ")
    "ALTER" => @marks[name].description = words[2..].join(" ")
    "REMOVE" => {
      if @marks.any((_, mark) => mark.references.any(it => it == name)) { return false }
      @marks.swap_remove(name)
    }
    else => panic("there's no such change")
  }

  true
}

// Returns whether following references can lead from a feature back to itself.
pub fn Model.has_circle(self) -> Bool {
  var left = copy @marks
  while left.keys().first_where(name => not left[name].references.any(it => left.has(it)))
      is some(name) {
    left.swap_remove(name)
  }

  not left.is_empty()
}

// Makes up a change, which may not fit. With so few choices, changes often meet or undo each other.
pub fn random_change() -> Text {
  (name, position, description) =
    (random_name(), "{Sim.below(2)} 0", ["red", "green"][Sim.below(2)])
  references = List.filled_by(Sim.below(3), _ => random_name())
  match Sim.below(8) {
    0..=2 => {
      "ADD {name} {position} {if references.is_empty() { "-" } else { references.join(",") }} {description}"
    }
    3 => "MOVE {name} {position}"
    4 => "ALTER {name} {description}"
    else => "REMOVE {name}"
  }
}

fn random_name() -> Text { "f{Sim.below(4)}" }

// Returns the seal of the first of these corrections, then that of the first two, and so on.
pub fn seals(originals: [Text]) -> List<Text> {
  var digest = [u8(0); 32], found = List<Text>()
  for change in originals {
    digest = sha256.sha256(concat([digest, change]))
    digits = (digest.be64(0) else panic("a digest has 32 bytes")).to_radix(36, 6)
    found.push(digits.last_bytes(6))
  }

  found
}

pub fn seal_of(originals: [Text]) -> Text { seals(originals).last() else panic("0 has no seal") }

// Returns the lines that a prompt ship gets for these corrections.
pub fn delivered(chart_name: Str, originals: [Text]) -> List<Text> {
  all = seals(originals)
  List.filled_by(all.size, i => "DELIVERED {chart_name} {i + 1}~{all[i]} {i + 1} {originals[i]}")
}

// Returns the short line for a full one.
pub fn shortened(line: Str) -> Text {
  var words = line.words().map(word => copy word)
  words[0].truncate(1)
  if words[2].cut('~').0.cut('/').1 is some(count) and count != "1" { words[2] = "/{count}" }
  words.join(" ")
}

// Returns the full line for a line of either form, as a ship with this bookmark works it out.
pub fn lengthened(line: Str, bookmark: Str) -> Text {
  var words = line.words().map(word => copy word)
  words[0] = match words[0] {
    "D" => "DELIVERED"
    "F" => "FOLDED"
    "C" => "CANCELED"
    else => return line
  }

  if words[2].starts_with("/") {
    its_seal = bookmark.cut('~').1.map(text => "~{text}") else ""
    words[2] = "{bookmark.cut('/').0}{words[2]}{its_seal}"
  }

  words.join(" ")
}

// A ship's copy of one chart, and its record of what it has been told.
pub data ShipChart { chart: Model = Model {}, bookmark: Text = "0", numbers: List<Int> = [] }

// Applies one update from the broker, which has to fit the chart as it is now.
pub fn ShipChart.receive(edit self, line: Str) {
  full_line = lengthened(line, @bookmark)
  words = full_line.words().list()
  @bookmark = words[2]
  for run in words[3].split(',') {
    (first, last) = run.cut('-')
    for number in to_number(first)..=to_number(last else first) { @numbers.push(number) }
  }

  if words[0] != "CANCELED" { expect @chart.apply(words[4..].join(" ")) }
}

// Returns the last number in its bookmark, which is 6 in both "6~k3f09a" and "2-6/1~k3f09a".
pub fn ShipChart.last_number(self) -> Int {
  (before_dash, after_dash) = @bookmark.cut('~').0.cut('/').0.cut('-')
  to_number(after_dash else before_dash)
}

// Expects the ship to have these corrections' effect, and to have been told of each exactly once.
pub fn ShipChart.expect_corrected_by(self, originals: [Text]) {
  var wanted = Model {}
  for change in originals { expect wanted.apply(change) }
  expect @chart == wanted
  expect @numbers.sorted() == List.filled_by(originals.size, i => i + 1)
  expect @bookmark
    == if originals.is_empty() { "0" } else { "{originals.size}~{seal_of(originals)}" }
}

fn to_number(text: Str) -> Int { text.to_int() else panic("that isn't a number") }
