test "cells are found by their column's name, and trimmed" {
  found = rows(:plans, "\u{feff}note, plan\r\nx, basic \r\n,\r\n\r\ny,max\r\n", ["plan"])
  expect found.map(row => (row.line, row.name("plan"))) == [(2, "basic"), (5, "max")]
}

test "a problem says where it is" {
  expect rows(:plans, "plan\n", ["plan", "fee"]) fails Problem {
    file: :plans,
    line: none,
    message: "there's no column named \"fee\"",
  }

  expect rows(:plans, "", ["plan"]) fails Problem { file: :plans, .. }
  expect rows(:plans, "plan,fee\na,1\nb\n", ["plan"]) fails Problem { line: 3, .. }
  expect rows(:plans, "plan\nbig one\n", ["plan"])[0].name("plan") fails Problem {
    line: 2,
    message: "plan is \"big one\", but has to be a name with no spaces",
    ..,
  }
}

fn outcome(text: Str) -> Text {
  found = rows(:plans, text, ["plan"], optional: ["fee", "term"]) catch problem {
    expect (problem.file, problem.line) == (:plans, none)
    return problem.message
  }

  found.map(row => "{row.cell("plan")}/{row.cell("fee")}/{row.cell("term")}").join(" ")
}

test "unknown columns are ignored if no optional one is left out" {
  expect outcome("note,plan,Fee,fee,term,\nx,a,9,1,,y") == "a/1/"
}

test "a column with no name and nothing in it doesn't count" {
  expect outcome(" ,plan,,fee,\n,a, ,1,\n,b,,2,\"\"") == "a/1/ b/2/"
}

test "the first unknown column is named if an optional one is left out" {
  no_term = `there's no column named "term", and`
  expect outcome(",plan,fee,Term,note\n,a,1,,x") == no_term + ` the column "Term" is unknown`
  expect outcome("plan,,fee,,note\na,,1,,\nb,,2,x,") == no_term + " column 4 has no name"
  expect outcome("plan,note\n")
    == `there's no column named "fee" or "term", and the column "note" is unknown`
}
