// The services that a carrier meters, and amounts of them as people write and read them.

// `priced_per` is the amount that a price in the tables is for.
pub table Service | priced_per: Str | sample_amounts: Str {
  call            | "minute"        | "30s or 100min"
  message         | "message"       | "50"
  data            | "MB"            | "10kB or 5GB"
}

// Seconds, messages or bytes. The spec has no limit. This one only leaves room in an Int to round
// an amount up.
pub type Units = Int where 0 <= it <= 1_000_000_000_000_000_000

// Carriers disagree on how many bytes a kB has, so the tariff says.
pub type Kilobyte = Int where it == 1000 or it == 1024

const digits = ascii_set("0123456789")

// Returns the units in the amount that a price is for.
pub fn Service.units_per_price(self, kilobyte: Kilobyte) -> Int {
  claim result >= 1

  match self {
    :call => 60
    :message => 1
    :data => kilobyte * kilobyte
  }
}

fn Service.units_in(self, suffix: Str, kilobyte: Kilobyte) -> Int? {
  match (self, suffix) {
    (:call, "s") | (:message, "") | (:data, "B") => 1
    (:call, "min") => 60
    (:call, "h") => 3600
    (:data, "kB") => kilobyte
    (:data, "MB") => kilobyte * kilobyte
    (:data, "GB") => kilobyte * kilobyte * kilobyte
    else => none
  }
}

// Reads an amount such as 100min or 5GB. A call or data needs its unit, so that an allowance that
// was meant as 100 minutes is never taken for 100 seconds.
pub fn Service.parse_amount(self, text: Str, kilobyte: Kilobyte) -> Units? {
  end = text.skip(0, digits)
  number = try text[..end].parse_digits(10)
  Units.of(try number.checked_mul(try @units_in(text[end..].trim(), kilobyte)))
}

// Shows an amount exactly, so that a reader can add up what's shown.
pub fn Service.show(self, amount: Int, kilobyte: Kilobyte) -> Text {
  match self {
    :call => show_seconds(amount)
    :message => amount.with_noun("message", "messages")
    :data => show_bytes(amount, kilobyte)
  }
}

fn show_seconds(seconds: Int) -> Text {
  if seconds < 60 { return "{seconds} s" }
  minutes = "{(seconds / 60).with_commas()} min"
  if seconds % 60 == 0 { minutes } else { "{minutes} {seconds % 60} s" }
}

fn show_bytes(bytes: Int, kilobyte: Kilobyte) -> Text {
  var count = bytes, unit = "B"
  for larger in ["kB", "MB", "GB"] {
    if count == 0 or count % kilobyte != 0 { break }
    count /= kilobyte
    unit = larger
  }

  "{count.with_commas()} {unit}"
}
