import ./samples { example_tariff, march, spring }

fn verdicts(records: Records) -> List<Verdict> {
  by_month(records, example_tariff()).map(check => check.verdict())
}

const right_fee = "plan,2026-01-01 00:00,basic\nfee,basic,9.30\n"

const right_fees = """
  plan,2026-01-01 00:00,basic
  fee,2026-02-01,basic,9.30
  fee,2026-03-01,basic,9.30
  fee,2026-04-01,basic,9.30
  """

fn session(id: Str, parts: [Int]) -> Text {
  parts.map(part => "data,2026-03-02 09:00,{id},{part},1,0\n").join("")
}

test "whole sessions are confirmed, with their parts in any order or repeated" {
  lines = right_fee + session("a", [1]) + session("b", [3, 1, 2, 1])
  expect verdicts(march(lines)) == [:confirmed]
}

test "neither a repeated part nor another session's fills a gap" {
  parts = each<List<Int>>([2], [2, 2], [1, 1, 3], [1, 3, 3], [9223372036854775807])
  lines = right_fee + session("whole", [1, 2, 3]) + session("gap", parts)
  expect verdicts(march(lines)) == [:parts_missing]
}

test "a gap counts in just the months that have a part of its session" {
  last = each(2, 3)
  records =
    spring("{right_fees}\ndata,2026-02-28 09:00,s1,1,1,0\ndata,2026-04-01 09:00,s1,{last},1,0")
  verdict: Verdict = if last == 2 { :confirmed } else { :parts_missing }
  expect verdicts(records) == [verdict, :confirmed, verdict]
}

test "twin calls put just their own month in doubt, and a difference still comes first" {
  (billed, verdict) = each<(Text, Verdict)>(("0.60", :in_doubt), ("0.61", :differs))
  calls = "call,2026-03-01 00:00,a,+331,60,0.60\ncall,2026-03-01 00:00,b,+331,60,{billed}"
  expect verdicts(spring("{right_fees}\n{calls}")) == [:confirmed, verdict, :confirmed]
}
