import ./report
import ./samples { example_tariff, in_london, march, spring }

fn verdicts(records: Records) -> List<Verdict> {
  by_month(records, example_tariff()).map(check => check.verdict())
}

const right_fee = "plan,2026-01-01 00:00,basic\nfee,basic,9.30\n"

const right_fees = """
  plan,2026-01-01 00:00,basic
  fee,2026-02-01,basic,9.30
  fee,2026-03-01,basic,9.30
  fee,2026-04-01,basic,9.30
  """

fn session(id: Str, parts: [Int]) -> Text {
  parts.map(part => "data,2026-03-02 09:00,{id},{part},1,0\n").join("")
}

test "whole sessions are confirmed, with their parts in any order or repeated" {
  lines = right_fee + session("a", [1]) + session("b", [3, 1, 2, 1])
  expect verdicts(march(lines)) == [:confirmed]
}

test "neither a repeated part nor another session's stands in for a missing one" {
  parts = each<List<Int>>([2], [2, 2], [1, 1, 3], [1, 3, 3], [9223372036854775807])
  lines = right_fee + session("whole", [1, 2, 3]) + session("skips", parts)
  expect verdicts(march(lines)) == [:parts_missing]
}

test "a missing part counts in just the months that have a part of its session" {
  last = each(2, 3)
  records =
    spring("{right_fees}\ndata,2026-02-28 09:00,s1,1,1,0\ndata,2026-04-01 09:00,s1,{last},1,0")
  verdict: Verdict = if last == 2 { :confirmed } else { :parts_missing }
  expect verdicts(records) == [verdict, :confirmed, verdict]
}

test "twin calls put just their own month in doubt, and a difference still comes first" {
  (billed, verdict) = each<(Text, Verdict)>(("0.60", :in_doubt), ("0.61", :differs))
  calls = "call,2026-03-01 00:00,a,+331,60,0.60\ncall,2026-03-01 00:00,b,+331,60,{billed}"
  expect verdicts(spring("{right_fees}\n{calls}")) == [:confirmed, verdict, :confirmed]
}

// Returns what each month is said to be able to save.
fn savings(records: Records) -> List<List<Amount>> {
  by_month(records, example_tariff()).map(check => {
    check.warnings.filter_map(warning => if warning is :earlier_rollover(saving) {
      saving
    } else {
      none
    })
  })
}

test "rollover is only supposed for a plan that's held across the first month's start" {
  (plans, saving) = each<(Text, List<Amount>)>(
    ("plan,2026-02-28 23:59:59.999999,basic", [12.40]),
    ("plan,2026-01-01 00:00,basic\nplan,2026-03-01 00:00,basic", [12.40]),
    ("plan,2026-02-01 00:00,basic\nplan,2026-01-01 00:00,retired", [12.40]),
    ("plan,2026-03-01 00:00,basic", []),
    ("plan,2026-03-02 00:00,basic", []),
    ("plan,2026-01-01 00:00,plus\nplan,2026-03-01 00:00,basic", []),
    ("plan,2026-02-01 00:00,retired\nplan,2026-01-01 00:00,basic\nplan,2026-03-01 00:00,basic", []),
  )

  expect savings(march("{plans}\ndata,2026-03-10 12:00,s1,1,2000000000,0")) == [saving]
}

test "the whole allowance is supposed, however short the first plan's share, until the change" {
  (day, saving) = each<(Text, List<Amount>)>(("01", [12.40]), ("02", []))
  plans = "plan,2026-01-01 00:00,basic\nplan,2026-03-02 00:00,plus"
  expect savings(march("{plans}\ndata,2026-03-{day} 12:00,s1,1,9000000000,0")) == [saving]
}

test "nothing is supposed for an allowance that doesn't roll over" {
  expect savings(march("{right_fee}call,2026-03-02 09:00,c1,07700900001,9000,0")) == [[]]
}

test "the doubt passes through each month that wouldn't have needed its own share" {
  records = spring("""
    {right_fees}
    data,2026-02-10 12:00,s1,1,620000000,0
    data,2026-03-10 12:00,s2,1,620000000,0
    data,2026-04-10 12:00,s3,1,1200000000,11.60
    """)

  expect savings(records) == [[], [], [11.60]]
  expect verdicts(records) == [:confirmed, :confirmed, :in_doubt]
}

type PlanName = basic | plus
type PlanLine = at_midnight(PlanName) | on_the_15th(PlanName)
type Hundreds = Int where 0 <= it <= 15
type Cut = Int where 1 <= it <= 11

// The hundreds of MB that were used before and after the 15th.
data PastMonth { early: Hundreds, late: Hundreds, plan_line: PlanLine? }

// Returns the checks of a subscriber who joined in January 2026, from a file that starts at
// `first`.
fn history_from(first: Int, history: [PastMonth]) -> (Records, List<Check>) {
  var lines: List<Text> = ["plan,2026-01-01 00:00,basic"]
  for i, past in history {
    month = "2026-{(i + 1).zero_pad(2)}"
    match past.plan_line {
      some(:at_midnight(plan)) if i > 0 => lines.push("plan,{month}-01 00:00,{plan.name}")
      some(:on_the_15th(plan)) => lines.push("plan,{month}-15 12:00,{plan.name}")
      else => {}
    }

    if i < first { continue }
    lines.push("bill,ann,{month}-01,{month}-{[31, 28, 31, 30, 31, 30, 31, 31, 30, 31, 30, 31][i]}")
    lines.push("data,{month}-10 12:00,early{i},1,{past.early * 100_000_000},0")
    lines.push("data,{month}-20 12:00,late{i},1,{past.late * 100_000_000},0")
  }

  records = in_london(lines.join("\n"))
  (records, by_month(records, example_tariff()))
}

test "a file that starts late never prices a month too high by more than it warns of" (
  drawn: List<PastMonth>,
  cut: Cut,
) {
  history = drawn.first_items(12)
  first = min(cut, history.size - 1)
  if first < 1 { return }

  (_, whole) = history_from(0, history)
  (records, late) = history_from(first, history)
  for i, check in late {
    text = report.bill_check(records, check, example_tariff().settings)
    amount = text.cut_text("could make this month up to ").1?.cut(' ').0 else "0"
    warned = money.parse_amount(amount) else panic("that's an amount")
    right = whole[first + i].priced.repriced
    expect right <= check.priced.repriced <= right + warned
  }
}
