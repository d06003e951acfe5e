test "cells are found by their column's name, and trimmed" {
  found = rows(:plans, "\u{feff}note, plan\r\nx, basic \r\n,\r\n\r\ny,max\r\n", ["plan"])
  expect found.map(row => (row.line, row.name("plan"))) == [(2, "basic"), (5, "max")]
}

test "a problem says where it is" {
  expect rows(:plans, "plan\n", ["plan", "fee"]) fails Problem {
    file: :plans,
    line: none,
    message: "there's no column named \"fee\"",
  }

  expect rows(:plans, "", ["plan"]) fails Problem { file: :plans, .. }
  expect rows(:plans, "plan,fee\na,1\nb\n", ["plan"]) fails Problem { line: 3, .. }
  expect rows(:plans, "plan\nbig one\n", ["plan"])[0].name("plan") fails Problem {
    line: 2,
    message: "plan is \"big one\", but has to be a name with no spaces",
    ..,
  }
}
