// Finds where a number leads, by its longest prefix in the tariff's table.

// Each prefix, and the name of its destination.
pub type Prefixes = Map<List<u8>, Text>

pub data Match { prefix: List<u8>, destination: Text }

const dialed = ascii_set("+*#0123456789")

// Says whether the text can be a number or a prefix.
pub fn is_number(text: Str) -> Bool { not text.is_empty() and text.skip(0, dialed) == text.size }

pub fn longest_match(prefixes: Prefixes, number: [u8]) -> Match? {
  claim if result is some(found) {
    number.starts_with(found.prefix) and prefixes.get(found.prefix) == found.destination
  }

  claim every prefix, _ in prefixes {
    if number.starts_with(prefix) { result is some(found) and found.prefix.size >= prefix.size }
  }

  for size in reverse 0..number.size + 1 {
    if prefixes.get(number[..size]) is some(destination) {
      return Match { prefix: number[..size], destination }
    }
  }

  none
}
