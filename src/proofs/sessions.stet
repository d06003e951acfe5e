// Why counting a session's parts finds just the gaps that the file has.
part of sessions

proof fn count_parts(parts: [Record], session: Record, last: Int) {
  require every number in 1..last + 1 { has_part(parts, session, number) }
  claim parts.count(record => record.part <= last) >= last

  if last > 0 {
    count_parts(parts, session, last - 1)
    prove has_part(parts, session, last)
    prove parts.count(record => record.part == last) >= 1
    prove parts.count(record => record.part <= last)
      == parts.count(record => record.part <= last - 1) + parts.count(record => record.part == last)
  }
}

// A session has the same gaps among its own parts as in the whole file.
pub proof fn gaps_match(usage: Usage, records: [Record]) {
  require usage.comes_from(records), usage.has_all_its_lines(records)
  claim skips_a_part(usage.parts)
    == any line in records { usage.includes(line) and follows_a_gap(line, records) }

  prove every part in usage.parts {
    every number: Int {
      has_part(usage.parts, part, number) == has_part(records, part, number)
    }
  }

  prove every part in usage.parts {
    follows_a_gap(part, usage.parts) == follows_a_gap(part, records)
  }

  prove every part in usage.parts {
    every line in records {
      if is_same_part(part, line) { follows_a_gap(part, records) == follows_a_gap(line, records) }
    }
  }
}
