// How numbers are dialed in the carrier's country.
import ./tables { Row }

pub type Digits = Text where not it.is_empty() and it.bytes.all(byte => byte.is_digit())

// The prefix of a number that's dialed within the country, and the code that it stands for.
pub data National { prefix: Digits, country_code: Digits }

pub data Dialing { international_prefix: Digits? = none, national: National? = none }

// Reads the row of settings.csv.
pub fn Dialing.parse(row: Row) -> Dialing {
  country_code = digits_in(row, "country_code")
  national_prefix = digits_in(row, "national_prefix")
  international_prefix = digits_in(row, "international_prefix")
  if country_code is none and national_prefix is none { return Dialing { international_prefix } }

  (some(code), some(prefix)) = (country_code, national_prefix)
    else fail row.problem("country_code and national_prefix have to be given together")

  // Every national number would be taken for an international one.
  if international_prefix is some(international) and prefix.starts_with(international) {
    fail row.problem("national_prefix {prefix} starts with international_prefix {international}")
  }

  Dialing { international_prefix, national: National { prefix, country_code: code } }
}

fn digits_in(row: Row, column: Str) -> Digits? {
  cell = row.optional_cell(column)
  if cell == "" { return none }
  Digits.of(cell) else fail row.misfit(column, "only digits, or blank")
}
