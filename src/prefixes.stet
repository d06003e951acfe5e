// Finds where a number leads, by its longest prefix in the tariff's table.

// Each prefix in full, and the name of its destination.
pub type Prefixes = Map<List<u8>, Text>

pub data Match { prefix: List<u8>, destination: Text }

const dialed = ascii_set("+*#0123456789")

// Says whether the text can be a number or a prefix.
pub fn is_number(text: Str) -> Bool { not text.is_empty() and text.skip(0, dialed) == text.size }

pub spec fn is_longest(prefixes: Prefixes, number: [u8], found: Match) -> Bool {
  number.starts_with(found.prefix)
    and prefixes.get(found.prefix) == found.destination
    and every prefix, _ in prefixes {
      if number.starts_with(prefix) { prefix.size <= found.prefix.size }
    }
}

pub fn longest_match(prefixes: Prefixes, number: [u8]) -> Match? {
  claim if result is some(found) { is_longest(prefixes, number, found) }
  claim if result is none {
    every prefix, _ in prefixes { not number.starts_with(prefix) }
  }

  for size in reverse 0..number.size + 1 {
    if prefixes.get(number[..size]) is some(destination) {
      return Match { prefix: number[..size], destination }
    }
  }

  none
}
