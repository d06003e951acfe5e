// Puts a number in full, by how numbers are dialed in the carrier's country.
import ./tables { Row }

pub type Digits = Text where not it.is_empty() and it.bytes.all(byte => byte.is_digit())

// The prefix of a number that's dialed within the country, and the code that it stands for.
pub data National { prefix: Digits, country_code: Digits }

pub data Dialing { international_prefix: Digits? = none, national: National? = none }

// Only `full` may decide anything. `written` is for showing the number as the file has it.
pub data Number { written: Text, full: Text }

pub fn Dialing.number(self, written: Str) -> Number {
  claim result.written == written and @reads(result)

  Number { written, full: @in_full(written) }
}

// Says that the number's full form is the one that these settings give for what was written.
pub spec fn Dialing.reads(self, number: Number) -> Bool {
  number.full.bytes == @full_form(number.written)
}

pub spec fn Dialing.full_form(self, written: [u8]) -> [u8] {
  if @international_prefix is some(prefix) and written.starts_with(prefix) {
    ['+'] + written[prefix.size..]
  } else if @national is some(national) and written.starts_with(national.prefix) {
    ['+'] + national.country_code.bytes + written[national.prefix.size..]
  } else {
    written
  }
}

// A number has one full form, whether it's written with +, as from abroad or as at home.
pub proof fn each_way_is_one_number(dialing: Dialing, number: Number, rest: [u8]) {
  require dialing.reads(number)

  spec written = number.written.bytes
  spec full = number.full.bytes
  claim if written == ['+'] + rest { full == ['+'] + rest }
  claim if dialing.international_prefix is some(prefix) and written == prefix.bytes + rest {
    full == ['+'] + rest
  }

  claim if dialing.national is some(national)
      and written == national.prefix.bytes + rest
      and not (dialing.international_prefix is some(prefix) and written.starts_with(prefix)) {
    full == ['+'] + national.country_code.bytes + rest
  }

  // With no settings, no number changes.
  claim if dialing == Dialing {} { full == written }
}

fn Dialing.in_full(self, number: Str) -> Text {
  if @international_prefix is some(prefix) and number.strip_prefix(prefix) is some(rest) {
    return "+{rest}"
  }

  if @national is some(national) and number.strip_prefix(national.prefix) is some(rest) {
    return "+{national.country_code}{rest}"
  }

  number
}

// A tariff may leave any of these out of settings.csv.
pub const setting_names: [Str] = ["country_code", "national_prefix", "international_prefix"]

// Reads the row of settings.csv.
pub fn Dialing.parse(row: Row) -> Dialing {
  country_code = digits_in(row, "country_code")
  national_prefix = digits_in(row, "national_prefix")
  international_prefix = digits_in(row, "international_prefix")
  if country_code is none and national_prefix is none { return Dialing { international_prefix } }

  (some(code), some(prefix)) = (country_code, national_prefix)
    else fail row.problem("country_code and national_prefix have to be given together")

  // Every national number would be taken for an international one.
  if international_prefix is some(international) and prefix.starts_with(international) {
    fail row.problem("national_prefix {prefix} starts with international_prefix {international}")
  }

  Dialing { international_prefix, national: National { prefix, country_code: code } }
}

fn digits_in(row: Row, column: Str) -> Digits? {
  cell = row.cell(column)
  if cell == "" { return none }
  Digits.of(cell) else fail row.misfit(column, "only digits, or blank")
}
