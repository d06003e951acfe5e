import ./itemize
import ./samples { months_of, report_of, spring_on_basic, tariff_allowing }

const long_passes = "season-pass,5,90\n89-days,5,89\n71-days,5,71"

const plain_allowances = """
  basic,data,data,620MB,,,
  season-pass,data,data,100MB,,,
  day-pass,data,data,unlimited,,,
  data-boost,data,data,500MB,,,
  """

// Returns the allowances that a month got from the one before, in their order of use. The months
// are from February, which is 0.
fn passed_to(month: Int, lines: Str, allowances: Str = plain_allowances) -> List<Text> {
  tariff = tariff_allowing(allowances, addons: long_passes)
  months = months_of(spring_on_basic(lines), tariff)
  months[month].ledger.balances
    .map(balance => itemize.explain_balance(balance, tariff.settings)[0])
    .filter(line => line.contains(" over)"))
}

test "an add-on is carried through each month that it reaches, with what's left" {
  lines = "addon,2026-02-10 00:00,a1,season-pass,5\ndata,2026-03-02 09:00,s1,1,650000000,0"
  name = "season-pass data (a1, carried over)"
  expect passed_to(1, lines)
    == ["{name}: 100 MB, from 2026-03-01 00:00:00 until 2026-05-11 01:00:00"]
  expect passed_to(2, lines)
    == ["{name}: 70 MB, from 2026-04-01 00:00:00 until 2026-05-11 01:00:00"]
}

test "an add-on isn't carried if it's empty, or ends with the month" {
  lines = each(
    "addon,2026-02-10 00:00,a1,season-pass,5\ndata,2026-02-11 09:00,s1,1,720000000,0",
    "addon,2026-02-28 00:00,a1,day-pass,1.50",
    "addon,2026-02-28 23:59,a1,data-boost,4",
  )

  expect passed_to(1, lines).is_empty()
}

test "add-ons that were carried over still go by their purchase in a tie" {
  // They all end on 11 May.
  lines = """
    addon,2026-03-01 00:00,last,71-days,5
    addon,2026-02-11 00:00,second,89-days,5
    addon,2026-02-11 00:00,third,89-days,5
    addon,2026-02-10 00:00,first,season-pass,5
    """

  allowances = "{plain_allowances}\n71-days,data,data,1MB,,,\n89-days,data,data,1MB,,,"
  expect passed_to(2, lines, allowances).map(line => Text(line.cut('(').1?.cut(',').0 else ""))
    == ["first", "second", "third", "last"]
}

const rolling_allowances = "basic,data,data,560MB,,,yes\nplus,data,data,2800MB,,,yes"

test "only the share that's held at the month's end rolls over" {
  lines = "plan,2026-02-08 00:00,plus\nplan,2026-02-22 12:00,basic"
  expect passed_to(1, lines, rolling_allowances)
    == ["basic data (rolled over): 140 MB, from 2026-03-01 00:00:00 until 2026-04-01 00:00:00"]
}

test "what rolls over goes whole, however soon the plan then changes" {
  lines = "plan,2026-03-01 00:00,basic\nplan,2026-03-01 00:00:01,plus\nplan,2026-03-02 00:00,basic"
  expect passed_to(1, lines, rolling_allowances)
    == ["basic data (rolled over): 560 MB, from 2026-03-01 00:00:00 until 2026-03-01 00:00:01"]
}

test "nothing rolls over if nothing is left, or the plan changes at midnight" {
  lines = each("data,2026-02-02 09:00,s1,1,560000000,0", "plan,2026-03-01 00:00,plus")
  expect passed_to(1, lines, rolling_allowances).is_empty()
}

test "what rolled over covers just the same service, destinations and bands" {
  tariff = tariff_allowing("basic,texts,message,9,,,\nbasic,evenings,call,1h,landline,offpeak,yes")
  records = spring_on_basic("""
    call,2026-03-02 09:00,peak,+442079460000,60,0
    call,2026-03-02 20:00,mobile,+447700900001,60,0
    message,2026-03-02 20:00,m1,+447700900001,1,0
    call,2026-03-02 21:00,covered,+442079460000,120,0
    """)

  text = report_of(records, tariff, month: 1)
  expect text.count("free from basic evenings") == 1
  expect text.contains("2 min free from basic evenings (rolled over), leaving 58 min")
}
