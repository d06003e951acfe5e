// Joins the records that belong to one call, message or data session.
part proofs/sessions

import ./calendar { Month }
import ./money { Amount }
import ./problems
import ./records { Record, Records }
import ./units { Units }

// A whole call, message or session. Its parts are in order of time, and then of number. `repeats`
// has the lines that only repeat a part: what was billed for them counts, but their usage doesn't.
pub type Usage {
  pub readonly parts: List<Record>,
  pub readonly repeats: List<Record>,
  pub readonly used: Units,
}
  claim @parts.size > 0
  claim @used == @parts.sum(record => record.used)
  // No part is counted twice, and none is from another session.
  claim @parts.all_distinct(record => record.part)
  claim every part in @parts { is_same_session(part, @parts[0]) }
  claim every j, later in @parts {
    every earlier in @parts[..j] { (earlier.at, earlier.part) <= (later.at, later.part) }
  }

pub fn Usage.first(self) -> read Record { @parts[0] }

pub fn Usage.billed_in(self, month: Month) -> Amount {
  claim if succeeds { result.units == cents_in(month, @lines()) }

  money.add(billed_in(month, @parts), billed_in(month, @repeats))
}

fn billed_in(month: Month, records: [Record]) -> Amount {
  money.total(records.filter_map(record => if month.has(record.at) { record.billed } else { none }))
}

pub spec fn cents_in(month: Month, records: [Record]) -> Int {
  records.sum(record => if month.has(record.at) { record.billed.units } else { 0 })
}

pub spec fn Usage.lines(self) -> [Record] { @parts + @repeats }

// Returns how many part numbers are skipped. A missing last part can't be seen.
pub fn Usage.parts_missing(self) -> Int {
  claim (result > 0) == @skips_a_part()

  highest = @parts.map(record => record.part).max() else panic("there's at least one part")
  proof pigeonhole_in_range(@parts, record => record.part, 1, highest + 1)
  prove if not @skips_a_part() { highest <= @parts.size } by {
    count_parts(@parts, @parts[0], highest)
  }

  highest - @parts.size
}

// The code counts `parts_missing`. Claims check that count by the spec functions below, each of
// which says that something `skips_a_part`.
pub spec fn Usage.skips_a_part(self) -> Bool { any_session_skips_a_part(@parts) }

pub spec fn any_session_skips_a_part(records: [Record]) -> Bool {
  any record in records { follows_a_skipped_part(record, records) }
}

// Says that one of the month's records is of a session that skips a part, in any month.
pub spec fn month_skips_a_part(month: Month, records: [Record]) -> Bool {
  any line in records { month.has(line.at) and session_skips_a_part(line, records) }
}

// `session` is any one of the session's records.
pub spec fn session_skips_a_part(session: Record, records: [Record]) -> Bool {
  any line in records {
    is_same_session(line, session) and follows_a_skipped_part(line, records)
  }
}

// Says that some earlier part of the record's session isn't among the records.
spec fn follows_a_skipped_part(record: Record, records: [Record]) -> Bool {
  any number in 1..record.part { not has_part(records, record, number) }
}

spec fn has_part(records: [Record], session: Record, number: Int) -> Bool {
  any other in records { is_same_session(other, session) and other.part == number }
}

// Returns the line at which each part takes its turn among the records with its time. That's its
// own, unless it has to wait for an earlier part that's further down the file.
pub fn Usage.turns(self) -> List<Int> {
  claim result.size == @parts.size and @has_turns(result)

  var turns = List<Int>()
  for i, part in @parts {
    is_tied = i > 0 and @parts[i - 1].at == part.at
    turns.push(if is_tied { max(turns[i - 1], part.line) } else { part.line })
  }

  turns
}

pub spec fn Usage.has_turns(self, turns: [Int]) -> Bool {
  turns.size <= @parts.size and every j, turn in turns {
    @parts[j].line <= turn
      and (every i in 0..j { @parts[i].at != @parts[j].at or turns[i] <= turn })
      and any i in 0..j + 1 { @parts[i].at == @parts[j].at and @parts[i].line == turn }
  }
}

pub spec fn are_distinct(usages: [Usage]) -> Bool {
  every i in 0..usages.size {
    every j in 0..i { not is_same_session(usages[i].parts[0], usages[j].parts[0]) }
  }
}

pub spec fn is_same_session(a: Record, b: Record) -> Bool {
  a.service == b.service and a.id == b.id
}

// Says that the two are one record, whatever line each is on, however each writes the number, and
// whatever each was billed.
spec fn is_same_part(a: Record, b: Record) -> Bool {
  is_same_session(a, b)
    and (a.part, a.at, a.number?.full, a.used) == (b.part, b.at, b.number?.full, b.used)
}

pub spec fn Usage.includes(self, record: Record) -> Bool {
  any part in @parts { is_same_part(part, record) }
}

// Says that the parts and the repeats are just the session's lines among these records.
pub spec fn Usage.comes_from(self, records: [Record]) -> Bool {
  (every part in @parts { records.has(part) })
    and is_permutation(@lines(), records.filter(record => is_same_session(record, @parts[0])))
}

pub spec fn Usage.has_all_its_lines(self, records: [Record]) -> Bool {
  every line in records {
    if is_same_session(line, @parts[0]) { @includes(line) }
  }
}

pub spec fn are_joined(usages: [Usage], records: [Record]) -> Bool {
  are_distinct(usages)
    and (every usage in usages { usage.comes_from(records) })
    and every record in records {
      any usage in usages { usage.includes(record) }
    }
}

pub fn join(records: [Record]) -> List<Usage> {
  // No session comes out as two, which would each be rounded up.
  claim if succeeds { are_distinct(result) }

  // Every record's usage is in its own session.
  claim if succeeds {
    every record in records {
      any usage in result { usage.includes(record) }
    }
  }

  claim if succeeds {
    every usage in result { usage.comes_from(records) }
  }

  // What the sessions were billed in a month is what its lines billed.
  claim if succeeds {
    every month: Month {
      result.sum(usage => cents_in(month, usage.lines())) == cents_in(month, records)
    }
  }

  groups = records.group_by(record => (record.service, record.id))
  var joined = List<Usage>()
  for _, group in groups {
    invariant every usage in joined { usage.comes_from(records) }

    usage = join_one(group)
    prove identical(group, records.filter(record => is_same_session(record, usage.parts[0])))
    joined.push(usage)
  }

  prove are_joined(joined, records)
  prove every month: Month {
    joined.sum(usage => cents_in(month, usage.lines())) == cents_in(month, records)
  } by {
    billed_by_sessions(joined, records, month)
  }

  joined
}

fn join_one(group: [Record]) -> Usage {
  require group.size > 0
  proved require every record in group { is_same_session(record, group[0]) }
  claim if succeeds { is_permutation(result.lines(), group) }

  claim if succeeds {
    every part in result.parts { group.has(part) }
  }

  // No part is lost.
  claim if succeeds {
    every record in group { result.includes(record) }
  }

  var by_part = Map<Int, Record>(), repeats = List<Record>()
  var used: Units = 0
  for i, record in group {
    invariant i == 0 or by_part.size > 0
    invariant used == by_part.values().sum(part => part.used)
    invariant is_permutation(by_part.values() + repeats, group[..i])
    invariant every number, part in by_part { part.part == number and group.has(part) }
    invariant every done in group[..i] {
      by_part.get(done.part) is some(part) and is_same_part(part, done)
    }

    if by_part.get(record.part) is some(earlier) {
      check_repeat(record, earlier)
      repeats.push(record)
    } else {
      by_part[record.part] = record
      used = Units.of(used + record.used)
        else fail problems.in_records(record.line, "session {record.id} passes 10^18 bytes")
    }
  }

  parts = by_part.values().sorted_by(record => (record.at, record.part))
  prove every _, part in by_part { parts.has(part) }
  Usage { parts, repeats, used }
}

// There's no telling which of two records is right, if they have one id and disagree.
fn check_repeat(record: Record, earlier: Record) {
  if (record.at, record.number?.full, record.used)
      != (earlier.at, earlier.number?.full, earlier.used) {
    fail problems.in_records(
      record.line,
      "{record.name()} is also on line {earlier.line}, with other details",
    )
  }
}
