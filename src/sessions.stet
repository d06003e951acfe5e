// Joins the records that belong to one call, message or data session.
import ./money { Amount }
import ./problems
import ./records { Record }
import ./units { Units }

// A whole call, message or session. Its parts are in order of time. `repeats` has the lines that
// only repeat a part: what was billed for them counts, but their usage doesn't.
pub type Usage {
  pub readonly parts: List<Record>,
  pub readonly repeats: List<Int>,
  pub readonly used: Units,
  pub readonly billed: Amount,
}
  claim @parts.size > 0
  claim @used == @parts.sum(record => record.used)

pub fn Usage.first(self) -> read Record { @parts[0] }

// Returns how many part numbers are skipped. A missing last part can't be seen.
pub fn Usage.missing_parts(self) -> Int {
  highest = @parts.map(record => record.part).max() else panic("there's at least one part")
  highest - @parts.size
}

pub fn join(records: [Record]) -> List<Usage> {
  var joined = List<Usage>()
  for _, group in records.group_by(record => (record.service, record.id)) {
    joined.push(join_one(group))
  }

  joined
}

fn join_one(group: [Record]) -> Usage {
  require group.size > 0

  var by_part = Map<Int, Record>(), repeats = List<Int>()
  var used: Units = 0, billed: Amount = 0
  for i, record in group {
    invariant i == 0 or by_part.size > 0

    billed = money.add(billed, record.billed)
    if by_part.get(record.part) is some(earlier) {
      check_repeat(record, earlier)
      repeats.push(record.line)
    } else {
      by_part[record.part] = record
      used = Units.of(used + record.used)
        else fail problems.in_records(record.line, "session {record.id} passes 10^18 bytes")
    }
  }

  Usage {
    parts: by_part.values().sorted_by(record => (record.at, record.part)),
    repeats,
    used,
    billed,
  }
}

// There's no telling which of two records is right, if they have one id and disagree.
fn check_repeat(record: Record, earlier: Record) {
  if (record.at, record.number, record.used) != (earlier.at, earlier.number, earlier.used) {
    fail problems.in_records(
      record.line,
      "{record.name()} is also on line {earlier.line}, with other details",
    )
  }
}
