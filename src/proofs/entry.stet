// Why an entry's times and lengths can be written exactly.
part of entry

pub proof fn is_in_whole_seconds(entry: Entry) {
  claim entry.recurrence.time.ms == 0 and entry.series.length >= 0s
  claim every start in entry.series.starts { start.time.ms == 0 }
  claim every move in entry.series.moves {
    move.to.time.ms == 0 and (move.length else entry.series.length) >= 0s
  }
}
