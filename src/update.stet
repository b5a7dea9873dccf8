// What a ship is sent.
import ./chart { Change }

// A change to apply, and the numbers of the corrections that it accounts for. It has no change if
// they canceled out.
pub data Update { numbers: List<Int>, change: Change? }
