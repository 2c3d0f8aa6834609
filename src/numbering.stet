// What proofs know about the numbers in a log.
import ./edits { DeviceId, Edit }

// Each author's edits appear in order, with none missing or repeated.
pub spec fn is_numbered(log: [Edit]) -> Bool {
  every at, known in log {
    known.stamp.number == count_by(known.stamp.author, log[..at]) + 1
  }
}

pub spec fn count_by(author: DeviceId, log: [Edit]) -> Int {
  log.count(known => known.stamp.author == author)
}

pub spec fn has_edit(log: [Edit], author: DeviceId, number: Int) -> Bool {
  any known in log {
    known.stamp.author == author and known.stamp.number == number
  }
}

pub spec fn comes_after(next: Edit, earlier: [Edit]) -> Bool {
  every known in earlier {
    if known.stamp.author == next.stamp.author { known.stamp.number < next.stamp.number }
  }
}

// No author has given one number to two different edits, one in each log.
pub spec fn numbers_match(log: [Edit], other_log: [Edit]) -> Bool {
  every one in log {
    every other in other_log {
      if one.stamp.author == other.stamp.author and one.stamp.number == other.stamp.number {
        one == other
      }
    }
  }
}

pub proof fn numbers_are_unique(log: [Edit]) {
  require is_numbered(log)
  claim numbers_match(log, log)

  if log.last() is some(last) {
    numbers_are_unique(log[..log.size - 1])
    has_each_number(log[..log.size - 1], last.stamp.author, last.stamp.number)
  }
}

pub proof fn stamps_are_distinct(log: [Edit]) {
  require is_numbered(log)
  claim log.all_distinct(known => known.stamp)

  if log.last() is some(last) {
    stamps_are_distinct(log[..log.size - 1])
    has_each_number(log[..log.size - 1], last.stamp.author, last.stamp.number)
  }
}

pub proof fn has_each_number(log: [Edit], author: DeviceId, number: Int) {
  require is_numbered(log)
  claim has_edit(log, author, number) == (1 <= number <= count_by(author, log))

  if log.size > 0 { has_each_number(log[..log.size - 1], author, number) }
}
