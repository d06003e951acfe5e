import ./problems { Problem }
import ./samples { march }

fn billed(usage: Usage) -> Amount { usage.billed_in(march("").calendar.last()) }

fn joined(lines: Str) -> List<Usage> { join(march(lines).usage) }

test "parts are joined by their session, in any order" {
  [first, second, call] = joined("""
    data,2026-03-02 11:00,x,2,20,0.02
    data,2026-03-02 10:30,y,1,5,0
    call,2026-03-02 10:40,x,999,60,0
    data,2026-03-02 10:00,x,1,10,0.03
    """)
    else panic("a call is apart from a session with the same id")

  expect first.parts.map(record => record.line) == [5, 2]
  expect (first.used, billed(first), first.parts_missing()) == (30, 0.05, 0)
  expect (second.used, call.used) == (5, 60)
}

test "parts are in order of time, and those with the same time are by their number" {
  expect joined("""
    data,2026-03-02 11:00,x,1,1,0
    data,2026-03-02 10:00,x,3,1,0
    data,2026-03-02 10:00,x,2,1,0
    """)[0].parts
      .map(record => record.part)
    == [2, 3, 1]
}

test "a repeated record is used once, though it was billed twice" {
  line = "call,2026-03-02 10:40,c1,999,60,0.25"
  call = joined("{line}\n{line}")[0]
  expect (call.parts.size, call.repeats.map(record => record.line), call.used, billed(call))
    == (1, [3], 60, 0.50)
}

test "lines that write one number in two ways are one record, as the first has it" {
  ways: List<Text> = ["+442079460000", "00442079460000", "02079460000"]
  (first, second) = (each(ways), each(ways))
  [call] = joined(
    "call,2026-03-02 10:40,c1,{first},60,0.25\ncall,2026-03-02 10:40,c1,{second},60,0.10"
  ) else panic("they have one id")
  expect call.parts.map(record => record.number?.written) == [first]
  expect (call.repeats.map(record => record.line), call.used, billed(call)) == ([3], 60, 0.35)
}

test "numbers that differ in full are refused, however alike they're written" {
  other = each("002079460000", "+2079460000", "2079460000", "+4402079460000")
  expect joined(
    "call,2026-03-02 10:40,c1,02079460000,60,0\ncall,2026-03-02 10:40,c1,{other},60,0"
  ) fails Problem { line: 3, .. }
}

test "records that have one id and disagree are refused" {
  other = each("10:41,c1,999,60", "10:40,c1,112,60", "10:40,c1,999,61")
  expect joined("call,2026-03-02 10:40,c1,999,60,0\ncall,2026-03-02 {other},0") fails Problem {
    line: 3,
    message: "call c1 is also on line 2, with other details",
    ..,
  }
}

test "skipped part numbers are counted" {
  expect joined("data,2026-03-02 10:00,x,2,1,0\ndata,2026-03-02 11:00,x,5,1,0")[0].parts_missing()
    == 3
}

test "a session that's too large to add up is refused" {
  expect joined(
    "data,2026-03-02 10:00,x,1,1000000000000000000,0\ndata,2026-03-02 11:00,x,2,1,0"
  ) fails Problem { line: 3, .. }
}
