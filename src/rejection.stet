// Why a request was rejected. The client gets "ERR" and the case's name.
pub type Rejection =
  | unknown       // There's no such command.
  | bad           // An argument is missing, extra, malformed or out of range.
  | gap           // The correction's number skips one.
  | conflict      // A different correction already has that number.
  | exists        // The feature to add is on the chart already.
  | missing       // The feature to move, alter or remove isn't on the chart.
  | dangling      // The feature to add refers to one that isn't on the chart.
  | referred      // Another feature refers to the one to remove.
  | bookmark      // The broker can't have given out that bookmark for the chart.
  | diverged      // The corrections behind the bookmark aren't those that the broker now has.
  | subscribed    // The ship subscribes to that chart already.
  | unsubscribed  // The ship doesn't subscribe to that chart.
  | many          // That's more charts than one ship may have.
  | unsent        // The ship acknowledged more updates than it was sent.
