// What a ship is sent.
import ./chart { Change }

// A change to apply, and the numbers of the corrections that it accounts for.
pub data Update { numbers: List<Int>, change: Change }
