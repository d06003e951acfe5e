import ./records { Records }
import ./samples { example_tariff, last_months_stints, march_on, march_on_basic, tariff_with, utc }
import ./units { Service }

const megabyte = 1_000_000

fn balances_of(records: Records) -> List<Balance> {
  opening_balances(last_months_stints(records), subscription.addons(records, example_tariff()), [])
}

fn demand(
  service: Service,
  time: Str,
  units: Units,
  destination: Text? = none,
  band: Str = "peak",
) -> Demand {
  record = Record { line: 9, service, at: utc("2026-03-{time}"), id: "x", used: units, billed: 0 }
  Demand { record, destination, band, billable: units }
}

// Returns the product that each draw came from and its units, and then what was charged.
fn outcome(split: Split) -> Text {
  var parts = split.draws.map(draw => match draw.grant.source {
    :plan(stint) | :rolled_over(stint) =>
      "{stint.plan.name} {draw.grant.allowance.name} {draw.units}"
    :addon(bought) | :carried_over(Carried { bought, .. }) => "{bought.addon.name} {draw.units}"
  })

  parts.push("charged {split.charged}")
  parts.join(", ")
}

test "the call that takes the last of an allowance is where it ran out" {
  var balances = balances_of(march_on_basic())
  expect outcome(cover(edit balances, demand(:call, "02 09:00:00", 3600, "mobile")))
    == "basic minutes 3600, charged 0"
  expect balances[0].ran_out is none

  seconds = each(120, 300)
  last = demand(:call, "03 09:00:00", seconds, "landline")
  expect outcome(cover(edit balances, last)) == "basic minutes 120, charged {seconds - 120}"
  expect outcome(cover(edit balances, demand(:call, "04 09:00:00", 60, "mobile"))) == "charged 60"
  expect balances[0].ran_out == RanOut { record: last.record, after: 120 }
}

test "an allowance covers only its own destinations and bands, and an unlimited one goes first" {
  var balances = balances_of(march_on("plus"))
  expect outcome(cover(edit balances, demand(:call, "02 20:00:00", 60, "landline", "offpeak")))
    == "plus evenings 60, charged 0"
  expect outcome(cover(edit balances, demand(:call, "03 09:00:00", 60, "landline", "peak")))
    == "plus minutes 60, charged 0"
  expect outcome(cover(edit balances, demand(:call, "03 09:05:00", 60, "france"))) == "charged 60"
}

test "an allowance covers each band that it lists" {
  tariff = tariff_with(:allowances, "basic,abroad,call,1min,france,peak offpeak,")
  var ledger = Ledger(last_months_stints(march_on_basic(), tariff), [])
  call = demand(:call, "02 09:00:00", 60, "france", each("peak", "offpeak"))
  expect outcome(ledger.cover(call)) == "basic abroad 60, charged 0"
}

test "an add-on covers usage from the second that it's bought until it ends" {
  var balances = balances_of(march_on_basic("addon,2026-03-10 12:00:00,a1,day-pass,1.50"))
  _ = cover(edit balances, demand(:data, "02 09:00:00", 620 * megabyte))
  expect outcome(cover(edit balances, demand(:data, "10 11:59:59", 5))) == "charged 5"
  expect outcome(cover(edit balances, demand(:data, "10 12:00:00", 5))) == "day-pass 5, charged 0"
  expect outcome(cover(edit balances, demand(:data, "11 11:59:59", 5))) == "day-pass 5, charged 0"
  expect outcome(cover(edit balances, demand(:data, "11 12:00:00", 5))) == "charged 5"
}

test "one record can use up a plan's allowance and then an add-on's" {
  var balances = balances_of(march_on_basic("addon,2026-03-01 00:00:00,a1,data-boost,4"))
  expect outcome(cover(edit balances, demand(:data, "02 09:00:00", 1120 * megabyte + 1)))
    == "basic data 620000000, data-boost 500000000, charged 1"
  expect balances.filter_map(balance => balance.ran_out?.after) == [620 * megabyte, 1120 * megabyte]
}

test "of two add-ons that were bought together, the one on the earlier line goes first" {
  var balances = balances_of(march_on_basic("""
    addon,2026-03-01 00:00:00,z,data-boost,4
    addon,2026-03-01 00:00:00,a,data-boost,4
    """))

  draws = cover(edit balances, demand(:data, "02 09:00:00", 1121 * megabyte)).draws
  expect draws.filter_map(draw => if draw.grant.source is :addon(bought) {
    bought.purchase.line
  } else {
    none
  }) == [3, 4]
}

test "what's left of a plan's allowance ends with the plan" {
  var balances = balances_of(march_on("plus", "plan,2026-03-31 12:00,basic"))
  expect outcome(cover(edit balances, demand(:message, "31 12:00:00", 3, "mobile")))
    == "basic texts 1, charged 2"
}

test "each short time on a plan has a day's share of its own" {
  var balances = balances_of(march_on_basic("""
    plan,2026-03-01 09:00,plus
    plan,2026-03-01 10:00,basic
    plan,2026-03-01 11:00,plus
    """))

  expect outcome(cover(edit balances, demand(:call, "01 08:00:00", 60, "mobile")))
    == "basic minutes 60, charged 0"
  expect outcome(cover(edit balances, demand(:call, "01 10:00:00", 300, "mobile")))
    == "basic minutes 120, charged 180"
}

test "an unlimited allowance stays so for a short time on its plan" {
  var balances = balances_of(march_on("plus", "plan,2026-03-01 12:00,basic"))
  expect outcome(cover(edit balances, demand(:call, "01 01:00:00", 36_000, "landline", "offpeak")))
    == "plus evenings 36000, charged 0"
}
