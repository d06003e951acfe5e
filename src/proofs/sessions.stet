// Why counting a session's parts finds just those that the file skips.
part of sessions

proof fn count_parts(parts: [Record], session: Record, last: Int) {
  require every number in 1..last + 1 { has_part(parts, session, number) }
  claim parts.count(record => record.part <= last) >= last

  if last > 0 { count_parts(parts, session, last - 1) }
}

// A session skips a part among its own parts just when it does in the whole file.
pub proof fn skipped_parts_match(usage: Usage, records: [Record]) {
  require usage.comes_from(records), usage.has_all_its_lines(records)
  claim usage.skips_a_part() == session_skips_a_part(usage.parts[0], records)

  prove every part in usage.parts {
    every number: Int {
      has_part(usage.parts, part, number) == has_part(records, part, number)
    }
  }
}

pub proof fn skipped_part_is_in_a_month(records: Records) {
  claim if any_session_skips_a_part(records.usage) {
    any month in records.calendar.months { month_skips_a_part(month, records.usage) }
  }

  if records.usage.first_where(line => follows_a_skipped_part(line, records.usage)) is some(line) {
    prove month_skips_a_part(
      records.calendar.months[records.calendar.place_of(line.at)],
      records.usage,
    )
  }
}

spec fn cents_for(usage: Usage, record: Record, month: Month) -> Int {
  if is_same_session(record, usage.parts[0]) {
    if month.has(record.at) { record.billed.units } else { 0 }
  } else {
    0
  }
}

proof fn billed_by_lines(usage: Usage, records: [Record], month: Month) {
  require usage.comes_from(records)
  claim cents_in(month, usage.lines()) == records.sum(record => cents_for(usage, record, month))
}

proof fn billed_by_sessions(usages: [Usage], records: [Record], month: Month) {
  require are_joined(usages, records)
  claim usages.sum(usage => cents_in(month, usage.lines())) == cents_in(month, records)

  prove every usage in usages {
    cents_in(month, usage.lines()) == records.sum(record => cents_for(usage, record, month))
  } by {
    billed_by_lines(usage, records, month)
  }

  sum_by_rows_or_columns(
    usages,
    records,
    (usage, record) => cents_for(usage, record, month),
    usage => cents_in(month, usage.lines()),
    record => if month.has(record.at) { record.billed.units } else { 0 },
  )
}
