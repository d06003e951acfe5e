// Joins the records that belong to one call, message or data session.
import ./money { Amount }
import ./problems
import ./records { Record }
import ./units { Units }

// A whole call, message or session. Its parts are in order of time. `repeats` has the lines that
// only repeat a part: what was billed for them counts, but their usage doesn't.
pub type Usage {
  pub readonly parts: List<Record>,
  pub readonly repeats: List<Int>,
  pub readonly used: Units,
  pub readonly billed: Amount,
}
  claim @parts.size > 0
  claim @used == @parts.sum(record => record.used)

pub fn Usage.first(self) -> read Record { @parts[0] }

// Returns how many part numbers are skipped. A missing last part can't be seen.
pub fn Usage.missing_parts(self) -> Int {
  highest = @parts.map(record => record.part).max() else panic("there's at least one part")
  highest - @parts.size
}

spec fn is_same_session(a: Record, b: Record) -> Bool { a.service == b.service and a.id == b.id }

spec fn Usage.includes(self, record: Record) -> Bool {
  any part in @parts {
    is_same_session(part, record) and part.part == record.part and part.used == record.used
  }
}

pub fn join(records: [Record]) -> List<Usage> {
  // No session comes out as two, which would each be rounded up.
  claim if succeeds {
    every i in 0..result.size {
      every j in 0..i { not is_same_session(result[i].parts[0], result[j].parts[0]) }
    }
  }

  // Every record's usage is in its own session.
  claim if succeeds {
    every record in records {
      any usage in result { usage.includes(record) }
    }
  }

  var joined = List<Usage>()
  for _, group in records.group_by(record => (record.service, record.id)) {
    joined.push(join_one(group))
  }

  joined
}

fn join_one(group: [Record]) -> Usage {
  require group.size > 0
  claim if succeeds {
    every part in result.parts { group.has(part) }
  }

  // No part is lost.
  claim if succeeds {
    every record in group {
      any part in result.parts { part.part == record.part and part.used == record.used }
    }
  }

  var by_part = Map<Int, Record>(), repeats = List<Int>()
  var used: Units = 0, billed: Amount = 0
  for i, record in group {
    invariant i == 0 or by_part.size > 0
    invariant every number, part in by_part { part.part == number and group.has(part) }
    invariant every done in group[..i] { by_part.get(done.part)?.used == done.used }

    billed = money.add(billed, record.billed)
    if by_part.get(record.part) is some(earlier) {
      check_repeat(record, earlier)
      repeats.push(record.line)
    } else {
      by_part[record.part] = record
      used = Units.of(used + record.used)
        else fail problems.in_records(record.line, "session {record.id} passes 10^18 bytes")
    }
  }

  parts = by_part.values().sorted_by(record => (record.at, record.part))
  prove every _, part in by_part { parts.has(part) }
  Usage { parts, repeats, used, billed }
}

// There's no telling which of two records is right, if they have one id and disagree.
fn check_repeat(record: Record, earlier: Record) {
  if (record.at, record.number, record.used) != (earlier.at, earlier.number, earlier.used) {
    fail problems.in_records(
      record.line,
      "{record.name()} is also on line {earlier.line}, with other details",
    )
  }
}
