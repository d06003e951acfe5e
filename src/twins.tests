import ./samples { march }

// Returns the line of each twin, and of the call that it may repeat. The first line is line 2.
fn lines_of(lines: Str) -> List<(Int, Int)> {
  find(march(lines).usage).map(twin => (twin.call.line, twin.first.line))
}

test "each later call names the first in the file, and they come in order of time" {
  expect lines_of("""
    call,2026-03-10 12:00,z,+331,60,0
    call,2026-03-10 12:00,a,00331,60,0.60
    call,2026-03-09 12:00,b,+331,60,0
    call,2026-03-10 13:00+01:00,c,+331,60,0
    call,2026-03-09 12:00,d,+331,60,0
    """)
    == [(6, 4), (3, 2), (5, 2)]
}

test "a line that repeats an id is no new call" {
  (a, b) = ("call,2026-03-10 12:00,a,+331,60,0", "call,2026-03-10 12:00,b,+331,60,0")
  expect lines_of("{a}\n{a}").is_empty()
  expect lines_of("{a}\n{b}\n{a}\n{b}") == [(3, 2)]
}

test "calls that differ in their start, number or length aren't twins" {
  other = each("12:00:00.000001,b,+331,60", "12:00,b,+3310,60", "12:00,b,+331,59")
  expect lines_of("call,2026-03-10 12:00,a,+331,60,0\ncall,2026-03-10 {other},0").is_empty()
}

test "nor are empty calls, messages or data" {
  (first, second, rest) = each(
    ("call", "call", "+331,0"),
    ("message", "message", "+331,1"),
    ("message", "call", "+331,1"),
    ("data", "data", "1,1"),
  )

  expect lines_of("{first},2026-03-10 12:00,a,{rest},0\n{second},2026-03-10 12:00,b,{rest},0")
    .is_empty()
}
