import ./problems { Problem }
import ./samples { example_tariff, table_text, tariff_allowing, tariff_with }

test "plans and add-ons come with their allowances" {
  tariff = example_tariff()
  expect tariff.plans["plus"].monthly_fee == 15.50
  expect tariff.plans["plus"].allowances.map(allowance => allowance.size)
    == [18_600, none, none, 3_100_000_000]
  expect tariff.plans["basic"].allowances[0].destinations == ["landline", "mobile"]
  expect tariff.addons["day-pass"].days == 1
  expect tariff.addons["data-boost"].days is none
}

test "an allowance may list several bands" {
  tariff = tariff_with(:allowances, "basic,extra,data,1MB,,peak offpeak,")
  expect tariff.plans["basic"].allowances.last()?.bands == ["peak", "offpeak"]
}

test "rollover is yes or blank, and the column may be left out" {
  tariff = tariff_allowing("basic,data,data,1MB,,,yes\nbasic,texts,message,unlimited,,,")
  expect tariff.plans["basic"].allowances.map(allowance => allowance.rolls_over) == [true, false]

  older = "product,allowance,service,amount,destinations,bands\nbasic,data,data,1MB,,"
  without = Tariff.load(file => if file == :allowances { older } else { table_text(file) })
  expect without.plans["basic"].allowances.map(allowance => allowance.rolls_over) == [false]
}

test "any other rollover is refused, and so is one for an add-on or an unlimited allowance" {
  (product, amount, rollover, expected) = each(
    ("basic", "1MB", "no", "yes or blank"),
    ("basic", "1MB", "Yes", "yes or blank"),
    ("data-boost", "1MB", "yes", "blank for an add-on"),
    ("basic", "unlimited", "yes", "blank for an unlimited allowance"),
  )

  _ = tariff_allowing("{product},data,data,{amount},,,{rollover}") catch problem {
    expect problem == Problem {
      file: :allowances,
      line: 2,
      message: "rollover is \"{rollover}\", but has to be {expected}",
    }

    return
  }

  panic("it was accepted")
}

test "a band's own rate comes before the rate for any band" {
  tariff = tariff_with(:rates, "basic,call,mobile,offpeak,0.125,,")
  expect tariff.rate("basic", :call, "mobile", "offpeak")
    == Rate { price: 0.125, rounding: Rounding { minimum: 0, step: 1 } }
  expect tariff.rate("basic", :call, "mobile", "peak")
    == Rate { price: 0.25, rounding: Rounding { minimum: 60, step: 60 } }
  expect tariff.rate("basic", :data, none, "peak")?.price == 0.02
  expect tariff.rate("basic", :message, "premium", "peak") is none
}

fn refusal(file: File, row: Str) -> Text {
  _ = tariff_with(file, row) catch problem {
    expect problem.file == file
    return problem.message
  }

  "accepted"
}

test "nothing may be defined twice" {
  expect refusal(:settings, "UTC,1000,up,,,") == "there has to be exactly one row below the header"
  expect refusal(:prefixes, "+447,premium") == "+447 is listed twice"
  expect refusal(:addons, "plus,1,") == "there's already a plan or an add-on named plus"
  expect refusal(:addons, "day-pass,1,") == "there's already a plan or an add-on named day-pass"
  expect refusal(:rates, "plus,data,,,1,,") == "an earlier row already sets this rate"
  expect refusal(:allowances, "plus,data,data,1GB,,,") == "plus already has an allowance named data"
}

test "a name has to be defined" {
  expect refusal(:rates, "max,data,,,1,,") == `plan is "max", but has to be in plans.csv`
  expect refusal(:rates, "plus,data,,night,1,,") == `band is "night", but has to be in bands.csv`
  expect refusal(:allowances, "plus,x,call,1h,mobile spain,,")
    == `destinations is "mobile spain", but has to be in prefixes.csv`
  expect refusal(:allowances, "max,x,call,1h,,,")
    == `product is "max", but has to be in plans.csv or addons.csv`
}

test "a cell has to fit its column" {
  expect refusal(:prefixes, "44x,uk").starts_with("prefix is")
  expect refusal(:plans, "max,-1").starts_with("monthly_fee is")
  expect refusal(:addons, "none,1,0").starts_with("days is")
  expect refusal(:rates, "plus,fax,,,1,,").starts_with("service is")
  expect refusal(:rates, "plus,call,,peak,1,,").starts_with("destination is")
  expect refusal(:rates, "plus,data,mobile,,1,,").starts_with("destination is")
  expect refusal(:rates, "plus,data,,peak offpeak,1,,").starts_with("band is")
  expect refusal(:rates, "plus,data,,peak,free,,").starts_with("price is")
  expect refusal(:rates, "plus,data,,peak,1,,0B").starts_with("step is")
  expect refusal(:allowances, "plus,x,call,100,,,")
    == `amount is "100", but has to be a whole amount like 30s or 100min`
}

test "the settings have to be known ones" {
  row = each("Mars/Olympus,1000,up", "UTC,512,up", "UTC,1024,even")
  expect parse_settings("time_zone,kilobyte,cent_rounding\n{row}") fails Problem { line: 2, .. }
}

type Slip = capital | letter_lost | letter_added | name_lost

fn Slip.made_in(self, name: Str) -> Text {
  match self {
    :capital => name[..1].upper_ascii() + name[1..]
    :letter_lost => name[1..]
    :letter_added => "{name}x"
    :name_lost => ""
  }
}

// The example uses every column, so this covers any that's added later.
test "a table is refused if any one of its columns is misspelt" {
  changed = each(File.all.filter(file => file != :records))
  (header, some(body)) = table_text(changed).cut('\n') else panic("it has rows")
  var names = header.split(',').map(name => Text(name))
  at = each(0..names.size)
  names[at] = each(Slip.all).made_in(names[at])
  text = "{names.join(",")}\n{body}"
  _ = Tariff.load(file => if file == changed { text } else { table_text(file) }) catch problem {
    expect problem.file == changed
    return
  }

  panic("it was accepted")
}
