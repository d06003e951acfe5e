// Reads a printed report, and checks each part of it against what the model expects.
import ../units { Service }
import ./cases { Case, show_cents }
import ./model { Outcome, Priced }

// The spaces that line up a table's columns don't count.
fn squeezed(line: Str) -> Text { line.words().list().join(" ") }

pub fn has_row(text: Str, row: Str) -> Bool { text.lines().any(line => squeezed(line) == row) }

fn id_in(title: Str, expected: Outcome) -> Text {
  title.replace(",", "").words().first_where(word => expected.items.has(word)) else "unknown"
}

fn service_in(title: Str) -> Service {
  title.words().filter_map(word => Service.from_name(word)).first() else panic("it's usage")
}

fn expected_mark(item: Priced) -> Text {
  direction = if item.billed > item.repriced { "much" } else { "little" }
  "{show_cents((item.billed - item.repriced).abs())} too {direction}"
}

pub fn check_differences(top: Str, expected: Outcome, skips_a_part: Bool, warnings: [Text]) {
  var wanted = List<(Text, Text)>()
  for id, item in expected.items {
    if item.billed == item.repriced { continue }
    wanted.push((id, "{show_cents(item.billed)} {show_cents(item.repriced)} {expected_mark(item)}"))
  }

  rows = top.lines().filter(line => line.ends_with(" too much") or line.ends_with(" too little"))
  expect rows.map(row => (id_in(row, expected), squeezed(row.cut_last(')').1 else ""))).sorted()
    == wanted.sorted()
  check_verdict(top, differs: not wanted.is_empty(), skips_a_part: skips_a_part, warnings: warnings)
  if expected.billed != expected.repriced {
    total = Priced { repriced: expected.repriced, billed: expected.billed }
    expect top.contains("In all, {expected_mark(total)} was billed, and {wanted.size} item")
  }
}

pub fn check_verdict(report: Str, differs: Bool, skips_a_part: Bool, warnings: [Text]) {
  is_confirmed = not differs and not skips_a_part and warnings.is_empty()
  expect has_row(report, "Every item matches the bill.") == is_confirmed
  expect has_row(report, "No item differs, but parts are missing, so the bill can't be confirmed.")
    == (skips_a_part and not differs)
  expect has_row(report, "No item differs, but the bill can't be confirmed.")
    == (not warnings.is_empty() and not skips_a_part and not differs)
  expect report.contains("DIFFERENCES") == differs
  expect report.contains("WARNING") == (skips_a_part or not warnings.is_empty())
  expect report.contains("has parts missing") == skips_a_part
  expect other_warnings(report) == warnings
}

// Returns the warnings that follow those for missing parts.
pub fn other_warnings(report: Str) -> List<Text> {
  lines =
    report.lines().filter_map(line => if line.starts_with("WARNING") { Text(line) } else { none })
  lines[lines.count(line => line.contains("has parts missing"))..]
}

pub fn check_running_out(top: Str, expected: Outcome) {
  var rows = top.lines().filter(line => line.contains("RAN OUT"))
  for (line, after) in expected.ran_out {
    at = rows.find_where(row => {
      row.contains("(line {line})") and row.ends_with(", after {service_in(row).show(after, 1000)}")
    })

    rows.remove(at else panic("no allowance ran out on line {line}, after {after}"))
  }

  expect rows.is_empty()
}

pub fn check_items(text: Str, expected: Outcome, case: Case) {
  entries = text.split_text("\n\n").map(entry => entry.lines().map(line => Text(line.trim())))
  expect entries.map(lines => id_in(lines[0], expected)).sorted() == expected.items.keys().sorted()
  for lines in entries {
    id = id_in(lines[0], expected)
    check_number(lines, case.number_of(id))
    item = expected.items[id]
    amounts = "{show_cents(item.repriced)}, billed {show_cents(item.billed)}"
    mark = if item.billed == item.repriced { "" } else { "  <<< {expected_mark(item)}" }
    expect lines.last()
      == if case.other_plan is none { "repriced {amounts}{mark}" } else { "would cost {amounts}" }

    shares = lines.filter(line => line.contains(" free from ") or line.contains(" charged at "))
    expect shares.map(line => Text(line.cut_text(" at ").0))
      == item.shares.map(share => describe_share(share, service_in(lines[0])))
  }
}

// `number` is as it was written, and in full.
fn check_number(lines: [Text], number: (Text, Text)?) {
  notes = lines.filter(line => line.starts_with("in full"))
  if number is some((written, full)) {
    expect lines[0].contains(" to {written} (")
    expect notes == if written == full { [] } else { ["in full, the number is {full}"] }
    expect lines[1 + notes.size].starts_with("its longest prefix is ")
  } else {
    expect notes.is_empty()
  }
}

fn describe_share(share: model.Share, service: Service) -> Text {
  units = service.show(share.units, 1000)
  allowance = share.allowance else return "{units} charged"
  rest = match share.left {
    none => ""
    some(0) => ", which RAN OUT here"
    some(left) => ", leaving {service.show(left, 1000)}"
  }

  "{units} free from {allowance}{rest}"
}
