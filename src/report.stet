// Lays out a month's explanation: the verdict, the differences, the allowances and then every item.
import printf
import unicode
import ./calendar { Month }
import ./checks { Check, Warning }
import ./itemize
import ./money { Money }
import ./records { Records }
import ./repricing { Item, Repricing }
import ./tariff { Settings }
import ./twins { Twin }

pub fn bill_check(records: Records, check: Check, settings: Settings) -> Text {
  priced = check.priced
  differences = priced.differences()
  var sections: List<Text> = [
    heading(records, priced.month, settings),
    bill_summary(check, differences.size) + warning_list(check.warnings),
  ]
  if not differences.is_empty() { sections.push(difference_table(differences)) }
  sections.push(allowance_list(priced, settings))
  sections.push(item_list(priced, settings, item => checked_price(item)))
  sections.join("\n")
}

// `own` is the month on the plans that the subscriber had, and `other` is the month on `plan`.
pub fn plan_comparison(
  records: Records,
  own: Repricing,
  other: Repricing,
  plan: Str,
  settings: Settings,
) -> Text {
  sections: List<Text> = [
    heading(records, own.month, settings),
    plan_summary(own, other, plan) + warning_list(checks.parts_missing_warnings(other)),
    allowance_list(other, settings),
    item_list(other, settings, item => "would cost {item.repriced}, billed {item.billed}"),
  ]

  sections.join("\n")
}

fn heading(records: Records, month: Month, settings: Settings) -> Text {
  days = "{month.first_day} to {month.last_day}"
  paragraph(["Bill for {records.subscriber}, {days} (times are {settings.zone_name})"])
}

fn bill_summary(check: Check, differing: Int) -> Text {
  priced = check.priced
  excess = Money(priced.billed) - priced.repriced
  verdict = match check.verdict() {
    :confirmed => "Every item matches the bill."
    :in_doubt => "No item differs, but the bill can't be confirmed."
    :parts_missing => "No item differs, but parts are missing, so the bill can't be confirmed."
    :differs => {
      total = if excess == 0 {
        "The totals agree, but"
      } else {
        "In all, {mark(excess)} was billed, and"
      }

      "{total} {differing.with_noun("item differs", "items differ")}."
    }
  }

  totals: List<List<Text>> = [["Billed", "{priced.billed}"], ["Repriced", "{priced.repriced}"]]
  unicode.format_table(totals, [:left, :right]) + paragraph([verdict])
}

// The plans are compared at their right prices, so that a mistake on the bill favors neither.
fn plan_summary(own: Repricing, other: Repricing, plan: Str) -> Text {
  saving = Money(own.repriced) - other.repriced
  change = if saving == 0 {
    "the same"
  } else if saving > 0 {
    "{saving} less"
  } else {
    "{-saving} more"
  }

  totals: List<List<Text>> = [
    ["Billed", "{own.billed}"],
    ["Repriced", "{own.repriced}"],
    ["On {plan}", "{other.repriced}"],
  ]

  unicode.format_table(totals, [:left, :right])
    + paragraph(["On {plan}, the month would have cost {change}. The rest of this is for {plan}."])
}

fn warning_list(warnings: [Warning]) -> Text {
  paragraph(warnings.map(warning => "WARNING: {describe(warning)}."))
}

fn describe(warning: Warning) -> Text {
  match warning {
    :parts_missing(subject) =>
      "{itemize.title(subject)} has parts missing, so the prices here may be too low"
    :earlier_rollover(saving) =>
      "rollover from before the file's first month could make this month up to {saving} cheaper"
    :twin_call(Twin { call, first }) =>
      "{itemize.usage_name(call)} (line {call.line}) may repeat {first.name()} (line {first.line})"
  }
}

fn difference_table(differences: [Item]) -> Text {
  var rows: List<List<Text>> = [["DIFFERENCES", "billed", "repriced"]]
  for item in differences {
    rows.push([
      itemize.title(item.subject),
      "{item.billed}",
      "{item.repriced}",
      mark(item.difference()),
    ])
  }

  unicode.format_table(rows, [:left, :right, :right])
}

fn allowance_list(priced: Repricing, settings: Settings) -> Text {
  if priced.ledger.balances.is_empty() { return paragraph(["ALLOWANCES", "none"]) }
  in_order = priced.ledger.balances.sorted_by(balance => balance.grant.source.starts())
  "ALLOWANCES\n"
    + paragraph(in_order.flat_map(balance => itemize.explain_balance(balance, settings)))
}

fn item_list(priced: Repricing, settings: Settings, price_line: fn(Item) -> Text) -> Text {
  entries = priced.items.map(item => {
    paragraph(itemize.explain(item.subject, settings) + ["    {price_line(item)}"])
  })

  "ITEMS\n" + entries.join("\n")
}

fn checked_price(item: Item) -> Text {
  amounts = "repriced {item.repriced}, billed {item.billed}"
  if item.difference() == 0 { amounts } else { "{amounts}  <<< {mark(item.difference())}" }
}

fn mark(excess: Money) -> Text {
  if excess > 0 { "{excess} too much" } else { "{-excess} too little" }
}

// Names and ids come from the input, so they mustn't be able to control a terminal.
fn paragraph(lines: [Text]) -> Text {
  lines.map(line => printf.replace_control_chars(line) + "\n").join("")
}
