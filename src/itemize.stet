// Explains in words how each item was priced, and what became of each allowance.
import zone
import ./allowances { Balance, Draw }
import ./ends { End }
import ./grants { Carried, Grant }
import ./pieces { Piece }
import ./rating { Part, Rated }
import ./records { Record }
import ./repricing { PlanFee, Subject }
import ./subscription { Bought }
import ./tariff { Settings }
import ./money

const year_10000 = Moment.from_seconds(253_402_300_800)

pub fn title(subject: Subject) -> Text {
  match subject {
    :fee(fee) => "monthly fee for {fee.plan}{fee_lines(fee)}"
    :addon(bought) =>
      "add-on {bought.purchase.id}, {bought.addon.name} ({show_lines([bought.purchase.line])})"
    :usage(piece) => usage_title(piece)
  }
}

fn fee_lines(fee: PlanFee) -> Text {
  if fee.lines.is_empty() { " (no line in the file)" } else { " ({show_lines(fee.lines)})" }
}

// A session may have hundreds of parts, so only the line that it starts on is named.
fn usage_title(piece: Piece) -> Text {
  first = piece.first()
  place = if piece.parts().size == 1 {
    "line {first.line}"
  } else {
    "{piece.parts().size} parts from line {first.line}"
  }

  "{usage_name(first)} ({place})"
}

// Names the call, the message or the whole session that has this record.
pub fn usage_name(record: Record) -> Text {
  number = record.number else return "data session {record.id}"
  "{record.name()} to {number.written}"
}

// Returns the title, and below it the lines that lead to the item's price.
pub fn explain(subject: Subject, settings: Settings) -> List<Text> {
  (at, details) = match subject {
    :fee(fee) => return [title(subject)] + indented(explain_fee(fee, settings))
    :addon(bought) => (bought.purchase.at, explain_addon(bought, settings))
    :usage(piece) => (piece.first().at, explain_usage(piece, settings))
  }

  ["{show_time(at, settings)}  {title(subject)}"] + indented(details)
}

fn explain_fee(fee: PlanFee, settings: Settings) -> List<Text> {
  if fee.stints.is_empty() { return ["this plan isn't part of the month"] }
  fee.stints.map(stint => {
    share = "{stint.days} of {stint.month_days} days at {stint.plan.monthly_fee} a month"
    "from {show_time(stint.from, settings)}, {share}: {stint.fee(settings.cent_rounding)}"
  })
}

fn explain_addon(bought: Bought, settings: Settings) -> List<Text> {
  ["covers usage from then until {show_end(bought.until, settings)}"] + repeat_note(bought.repeats)
}

fn explain_usage(piece: Piece, settings: Settings) -> List<Text> {
  rated = piece.whole
  var lines = List<Text>()
  if piece.first().number is some(number) and number.full != number.written {
    lines.push("in full, the number is {number.full}")
  }

  if rated.matched is some(found) {
    lines.push("its longest prefix is {found.prefix.utf8_lossy()}: {found.destination}")
  }

  repeats = rated.usage.repeats.filter(record => piece.month.has(record.at))
  lines.append(repeat_note(repeats.map(record => record.line)))
  missing = rated.usage.parts_missing()
  if missing > 0 {
    lines.push("WARNING: the file skips {missing.with_noun("part", "parts")} of this session")
  }

  lines.push(explain_rounding(rated, settings))
  parts = piece.parts()
  is_whole = parts.size == rated.parts.size
  if not is_whole {
    lines.push("this month has {parts.size} of its {rated.parts.size} parts")
  }

  for part in parts {
    lines.append(explain_part(part, rated.parts.size > 1, settings))
  }

  if rated.parts.size > 1 {
    lines.push(
      "{if is_whole { "in all" } else { "in this month" }}, {explain_sum(piece, settings)}"
    )
  }

  if piece.has_earlier_parts() {
    lines.push("so far it costs {piece.so_far}, less {piece.earlier} in earlier months")
  }

  lines
}

fn repeat_note(repeats: [Int]) -> List<Text> {
  if repeats.is_empty() { [] } else { ["repeated on {show_lines(repeats)}, but counted once"] }
}

fn explain_rounding(rated: Rated, settings: Settings) -> Text {
  record = rated.usage.first()
  used = "used {show_units(record, rated.usage.used, settings)}"
  billable = rated.billable()
  if billable == rated.usage.used { return used }

  reason = if billable == rated.rounding.minimum {
    "the minimum"
  } else {
    "in steps of {show_units(record, rated.rounding.step, settings)}"
  }

  once = if rated.parts.size > 1 { " once" } else { "" }
  "{used}, rounded up{once} to {show_units(record, billable, settings)} ({reason})"
}

fn explain_part(part: Part, is_one_of_many: Bool, settings: Settings) -> List<Text> {
  demand = part.split.demand
  record = demand.record
  var lines = part.split.draws.map(draw => explain_draw(draw, record, settings))
  if part.split.charged > 0 {
    charged = show_units(record, part.split.charged, settings)
    price = "{money.show_price(part.price)} a {record.service.priced_per}"
    lines.push("{charged} charged at {price} ({part.plan}, {demand.band})")
  }

  if not is_one_of_many { return lines }

  var heading = "part {record.part} at {show_time(record.at, settings)} (line {record.line}): "
  heading.add(show_units(record, record.used, settings))
  if demand.billable > record.used {
    heading.add(" + {show_units(record, demand.billable - record.used, settings)} of rounding")
  }

  [heading] + indented(lines)
}

fn explain_draw(draw: Draw, record: Record, settings: Settings) -> Text {
  free = "{show_units(record, draw.units, settings)} free from {grant_name(draw.grant)}"
  left = draw.left else return free
  if left == 0 {
    "{free}, which RAN OUT here"
  } else {
    "{free}, leaving {show_units(record, left, settings)}"
  }
}

fn explain_sum(piece: Piece, settings: Settings) -> Text {
  record = piece.first()
  parts = piece.parts()
  free = show_units(record, parts.sum(part => part.split.draws.sum(draw => draw.units)), settings)
  charged = show_units(record, parts.sum(part => part.split.charged), settings)
  billable = show_units(record, parts.sum(part => part.split.demand.billable), settings)
  "{free} free + {charged} charged = {billable}"
}

pub fn explain_balance(balance: Balance, settings: Settings) -> List<Text> {
  grant = balance.grant
  starts = show_time(grant.source.starts(), settings)
  period = "from {starts} until {show_end(grant.source.ends(), settings)}"
  (some(size), some(left)) =
    (grant.size, balance.left) else return ["{grant_name(grant)}: unlimited, {period}"]

  service = grant.allowance.service
  outcome = if balance.ran_out is some(out) {
    place = "{out.record.name()} (line {out.record.line}) of {show_time(out.record.at, settings)}"
    "RAN OUT in {place}, after {show_units(out.record, out.after, settings)}"
  } else {
    used = service.show(size - left, settings.kilobyte)
    "used {used}, leaving {service.show(left, settings.kilobyte)}"
  }

  ["{grant_name(grant)}: {service.show(size, settings.kilobyte)}, {period}"] + indented([outcome])
}

fn grant_name(grant: Grant) -> Text {
  match grant.source {
    :plan(stint) => "{stint.plan.name} {grant.allowance.name}"
    :rolled_over(stint) => "{stint.plan.name} {grant.allowance.name} (rolled over)"
    :addon(bought) => "{bought.addon.name} {grant.allowance.name} ({bought.purchase.id})"
    :carried_over(Carried { bought, .. }) =>
      "{bought.addon.name} {grant.allowance.name} ({bought.purchase.id}, carried over)"
  }
}

fn indented(lines: [Text]) -> List<Text> { lines.map(line => "    {line}") }

fn show_lines(numbers: [Int]) -> Text {
  noun = if numbers.size == 1 { "line" } else { "lines" }
  "{noun} {numbers.map(number => "{number}").join(", ")}"
}

// A time that the clocks showed twice has its offset, or it could seem to be out of order.
fn show_time(at: Moment, settings: Settings) -> Text {
  local = settings.zone
  is_repeated = local.to_moment(local.to_local(at)) is :ambiguous(_, _)
  local.format(if is_repeated { "%F %T%.f%:z" } else { "%F %T%.f" }, at)
}

fn show_end(end: End, settings: Settings) -> Text {
  at = end.moment() else return "after 9999"
  clock = at + 1s * settings.zone.offset_at(at).seconds
  if clock >= year_10000 { return "after 9999" }

  // A Zone stops when 9999 ends in UTC, though the carrier's clock may have hours of it left.
  if at >= year_10000 { zone.format("%F %T%.f", clock) } else { show_time(at, settings) }
}

fn show_units(record: Record, amount: Int, settings: Settings) -> Text {
  record.service.show(amount, settings.kilobyte)
}
