// Facts about the terms in meaning.stet, which hold whatever the code does.
part of meaning

proof fn history_stays_whole(start: Chart, queue: [Correction]) {
  require is_history(start, queue)
  claim is_whole(after_corrections(start, queue))

  if queue.size > 0 { history_stays_whole(start, queue[..queue.size - 1]) }
}

pub proof fn prefix_is_log(log: [Correction], size: Int) {
  require is_log(log), 0 <= size <= log.size
  claim is_log(log[..size])

  if size < log.size { prefix_is_log(log[..log.size - 1], size) }
}

// Any part of a log is a queue that the office could have published, on the chart as it then was.
pub proof fn slice_is_history(log: [Correction], from: Int, to: Int) {
  require is_log(log), 0 <= from <= to <= log.size
  decreases to
  claim is_history(charted(log[..from]), log[from..to])
  claim identical(after_corrections(charted(log[..from]), log[from..to]), charted(log[..to]))

  prefix_is_log(log, to)
  if from == to {
    history_stays_whole(blank(), log[..to])
  } else {
    slice_is_history(log, from, to - 1)
    prove log[from..to][..to - from - 1] == log[from..to - 1]
    prove log[..to][..to - 1] == log[..to - 1]
  }
}
