// Why a request was rejected. The client gets "ERR" and the case's name.
pub type Rejection =
  | unknown   // There's no such command.
  | bad       // An argument is missing, extra, malformed or out of range.
  | gap       // The correction's number skips one.
  | conflict  // A different correction already has that number.
  | exists    // The feature to add is on the chart already.
  | missing   // The feature to move, alter or remove isn't on the chart.
  | dangling  // The feature to add refers to one that isn't on the chart.
  | referred  // Another feature refers to the one to remove.
