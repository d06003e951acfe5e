// Why counting a session's parts finds just the gaps that the file has.
part of sessions

proof fn count_parts(parts: [Record], session: Record, last: Int) {
  require every number in 1..last + 1 { has_part(parts, session, number) }
  claim parts.count(record => record.part <= last) >= last

  if last > 0 { count_parts(parts, session, last - 1) }
}

// A session has the same gaps among its own parts as in the whole file.
pub proof fn gaps_match(usage: Usage, records: [Record]) {
  require usage.comes_from(records), usage.has_all_its_lines(records)
  claim skips_a_part(usage.parts)
    == any line in records { usage.includes(line) and follows_a_gap(line, records) }

  prove every part in usage.parts {
    every number: Int {
      has_part(usage.parts, part, number) == has_part(records, part, number)
    }
  }
}
