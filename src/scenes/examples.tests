// The charts, lines and situations that several scenes use.
import ../main { publish, receive, send, send_in_turn, with_options }
import ../model { Model }

// ## README.md's dover

pub const dover: List<Text> = [
  "ADD varne 51.02 1.4 - light vessel",
  "ADD b1 51.1 1.3 - red buoy",
  "ADD l1 51.11 1.3 b1 light Fl.R.4s",
  "ADD w1 51.2 1.5 - wreck",
  "MOVE b1 51.11 1.3",
  "REMOVE w1",
]

pub const whole_fold: List<Text> = [
  "DELIVERED dover 1-6/1~i9t4so 1 ADD varne 51.02 1.4 - light vessel",
  "FOLDED dover 1-6/2~i9t4so 2,5 ADD b1 51.11 1.3 - red buoy",
  "DELIVERED dover 1-6/3~i9t4so 3 ADD l1 51.11 1.3 b1 light Fl.R.4s",
  "CANCELED dover 6~i9t4so 4,6",
]

pub const short_fold: List<Text> = [
  "D dover 1-6/1~i9t4so 1 ADD varne 51.02 1.4 - light vessel",
  "F dover /2 2,5 ADD b1 51.11 1.3 - red buoy",
  "D dover /3 3 ADD l1 51.11 1.3 b1 light Fl.R.4s",
  "C dover 6~i9t4so 4,6",
]

// This is the fold of two more moves of b1, to 51.12 and 51.13.
pub const two_moves = "FOLDED dover 8~6tt60v 7-8 MOVE b1 51.13 1.3"

// Starts a broker that has dover's six corrections, and greets it on the connection named "ship".
pub fn with_dover(window: Int, scenario: fn()) {
  with_options(["--window", "{window}"], () => {
    publish("dover", 1, dover)
    expect send("ship", "SHIP") == ["OK"]
    scenario()
  })
}

// ## A wreck on calais

pub const wreck = "ADD r1 50.9 1.8 - épave"

pub const wreck_line = "DELIVERED calais 1~vqa9u6 1 ADD r1 50.9 1.8 - épave"

pub const short_wreck_line = "D calais 1~vqa9u6 1 ADD r1 50.9 1.8 - épave"

// Leaves "ship" one line into dover's fold, with 33 bytes left and a correction to calais waiting.
pub fn interrupt_a_paid_fold() {
  expect send_in_turn("ship", [
    "FOLD 10000\nROUTE calais dover\nALLOW 250",
    "SUBSCRIBE calais 0\nSUBSCRIBE dover 0",
  ]) == ["OK", "OK", "OK", "OK calais 0", "OK dover 6", whole_fold[0]]
  publish("calais", 1, [wreck])
  expect receive("ship") == []
}

// ## A ship that falls behind

// Leaves "ship" with a full window, and six more corrections waiting for it.
pub fn fall_behind() {
  publish("dover", 1, [
    "ADD b1 51 1 - buoy",
    "ADD b2 52 1 - buoy",
    "ADD w1 50 1 - wreck",
    "MOVE b1 51.1 1",
    "ADD l1 52 1 b2 light",
    "MOVE b1 51.2 1",
    "MOVE w1 50.5 1",
    "REMOVE w1",
  ])
  expect send("ship", "SHIP\nSUBSCRIBE dover 0").size == 4
}

pub const first_of_fold = "FOLDED dover 3-8/1~tauigh 4,6 MOVE b1 51.2 1"

pub const second_of_fold = "DELIVERED dover 3-8/2~tauigh 5 ADD l1 52 1 b2 light"

pub const last_of_fold = "CANCELED dover 8~tauigh 3,7-8"

// ## Long logs

// Corrections that a fold would shorten, from wherever it starts.
pub fn churn(count: Size) -> List<Text> {
  List.filled_by(count, i => if i % 2 == 0 {
    "ADD b1 51 1 - {"d".repeat(200)}"
  } else {
    "REMOVE b1"
  })
}

// What the office has published to dover.
pub data History { changes: List<Text> = [], chart: Model = Model {} }

// Publishes this change, or a drawn one if it doesn't fit.
pub fn History.extend(edit self, take wanted: Text) {
  var change = wanted
  while not @chart.apply(change) { change = model.random_change() }
  publish("dover", @changes.size + 1, [change])
  @changes.push(change)
}
