// Puts a number in full, by how numbers are dialed in the carrier's country.
import ./tables { Row }

pub type Digits = Text where not it.is_empty() and it.bytes.all(byte => byte.is_digit())

// The prefix of a number that's dialed within the country, and the code that it stands for.
pub data National { prefix: Digits, country_code: Digits }

pub data Dialing { international_prefix: Digits? = none, national: National? = none }

// Only `full` may decide anything. `written` is for showing the number as the file has it.
pub data Number { written: Text, full: Text }

pub fn Dialing.number(self, written: Str) -> Number { Number { written, full: @in_full(written) } }

fn Dialing.in_full(self, number: Str) -> Text {
  if @international_prefix is some(prefix) and number.strip_prefix(prefix) is some(rest) {
    return "+{rest}"
  }

  if @national is some(national) and number.strip_prefix(national.prefix) is some(rest) {
    return "+{national.country_code}{rest}"
  }

  number
}

// Reads the row of settings.csv.
pub fn Dialing.parse(row: Row) -> Dialing {
  country_code = digits_in(row, "country_code")
  national_prefix = digits_in(row, "national_prefix")
  international_prefix = digits_in(row, "international_prefix")
  if country_code is none and national_prefix is none { return Dialing { international_prefix } }

  (some(code), some(prefix)) = (country_code, national_prefix)
    else fail row.problem("country_code and national_prefix have to be given together")

  // Every national number would be taken for an international one.
  if international_prefix is some(international) and prefix.starts_with(international) {
    fail row.problem("national_prefix {prefix} starts with international_prefix {international}")
  }

  Dialing { international_prefix, national: National { prefix, country_code: code } }
}

fn digits_in(row: Row, column: Str) -> Digits? {
  cell = row.optional_cell(column)
  if cell == "" { return none }
  Digits.of(cell) else fail row.misfit(column, "only digits, or blank")
}
