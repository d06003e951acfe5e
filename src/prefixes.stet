// Reads the tariff's table of prefixes, and finds where a number leads by its longest one.
import ./dialing { Dialing }
import ./tables { Row }

// Each prefix in full, and the name of its destination.
pub type Prefixes = Map<List<u8>, Text>

pub data Match { prefix: List<u8>, destination: Text }

const dialed = ascii_set("+*#0123456789")

// Says whether the text can be a number or a prefix.
pub fn is_number(text: Str) -> Bool { not text.is_empty() and text.skip(0, dialed) == text.size }

pub fn parse(text: Str, dialing: Dialing) -> Prefixes {
  from_rows(tables.rows(:prefixes, text, ["prefix", "destination"]), dialing)
}

fn from_rows(rows: [Row], dialing: Dialing) -> Prefixes {
  // The table has just the rows' prefixes, in the form that numbers are matched in, and gives each
  // its row's destination.
  claim if succeeds {
    every row in rows {
      result.get(dialing.full_form(row.cell("prefix"))) == row.cell("destination")
    }
  }

  claim if succeeds {
    every prefix, _ in result {
      any row in rows { prefix == dialing.full_form(row.cell("prefix")) }
    }
  }

  var found: Prefixes = Map(), written = Set<Text>()
  for row in rows {
    prefix = row.cell("prefix")
    if not is_number(prefix) { fail row.misfit("prefix", "the start of a number") }
    if written.has(prefix) { fail row.problem("{prefix} is listed twice") }
    written.add(prefix)

    full = dialing.number(prefix).full
    destination = row.name("destination")
    if found.get(full.bytes) is some(earlier) and earlier != destination {
      fail row.problem(
        "{prefix} leads to {destination}, but an earlier row for {full} leads to {earlier}"
      )
    }

    found[copy full.bytes] = destination
  }

  found
}

pub spec fn is_longest(prefixes: Prefixes, number: [u8], found: Match) -> Bool {
  number.starts_with(found.prefix)
    and prefixes.get(found.prefix) == found.destination
    and every prefix, _ in prefixes {
      if number.starts_with(prefix) { prefix.size <= found.prefix.size }
    }
}

pub fn longest_match(prefixes: Prefixes, number: [u8]) -> Match? {
  claim if result is some(found) { is_longest(prefixes, number, found) }
  claim if result is none {
    every prefix, _ in prefixes { not number.starts_with(prefix) }
  }

  for size in reverse 0..number.size + 1 {
    if prefixes.get(number[..size]) is some(destination) {
      return Match { prefix: number[..size], destination }
    }
  }

  none
}
