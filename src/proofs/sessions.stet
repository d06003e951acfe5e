// Why counting a session's parts finds just the gaps that the file has.
part of sessions

proof fn count_parts(parts: [Record], session: Record, last: Int) {
  require every number in 1..last + 1 { has_part(parts, session, number) }
  claim parts.count(record => record.part <= last) >= last

  if last > 0 { count_parts(parts, session, last - 1) }
}

// A session has the same gaps among its own parts as in the whole file.
pub proof fn gaps_match(usage: Usage, records: [Record]) {
  require usage.comes_from(records), usage.has_all_its_lines(records)
  claim skips_a_part(usage.parts) == has_a_gap(usage.parts[0], records)

  prove every part in usage.parts {
    every number: Int {
      has_part(usage.parts, part, number) == has_part(records, part, number)
    }
  }
}

pub proof fn gap_is_in_a_month(records: Records) {
  claim if skips_a_part(records.usage) {
    any month in records.calendar.months { has_a_gap_in(month, records.usage) }
  }

  if records.usage.first_where(line => follows_a_gap(line, records.usage)) is some(line) {
    prove has_a_gap_in(records.calendar.months[records.calendar.place_of(line.at)], records.usage)
  }
}

pub proof fn each_has_its_lines(usages: [Usage], records: [Record]) {
  require are_joined(usages, records)
  claim every usage in usages { usage.has_all_its_lines(records) }
}

spec fn cents_for(usage: Usage, record: Record, month: Month) -> Int {
  if is_same_session(record, usage.parts[0]) {
    if month.has(record.at) { record.billed.units } else { 0 }
  } else {
    0
  }
}

proof fn billed_by_lines(usage: Usage, records: [Record], month: Month) {
  require usage.comes_from(records)
  claim cents_in(month, usage.lines()) == records.sum(record => cents_for(usage, record, month))
}

proof fn billed_by_sessions(usages: [Usage], records: [Record], month: Month) {
  require are_joined(usages, records)
  claim usages.sum(usage => cents_in(month, usage.lines())) == cents_in(month, records)

  prove every usage in usages {
    cents_in(month, usage.lines()) == records.sum(record => cents_for(usage, record, month))
  } by {
    billed_by_lines(usage, records, month)
  }

  sum_by_rows_or_columns(
    usages,
    records,
    (usage, record) => cents_for(usage, record, month),
    usage => cents_in(month, usage.lines()),
    record => if month.has(record.at) { record.billed.units } else { 0 },
  )
}
