// The carrier's tables: what it sells, what that includes, and what everything else costs.
import tzdata
import zone
import ./bands { Bands }
import ./dialing { Dialing }
import ./money { Amount, CentRounding, Price }
import ./prefixes { Prefixes }
import ./problems { File }
import ./rounding { Rounding, Step }
import ./tables { Row }
import ./units { Kilobyte, Service, Units }

pub data Settings {
  zone_name: Text,
  zone: zone.Zone,
  kilobyte: Kilobyte,
  cent_rounding: CentRounding,
  dialing: Dialing,
}

pub data Plan { name: Text, monthly_fee: Amount, allowances: List<Allowance> = [] }

pub type Days = Int where it >= 1

// With no `days`, an add-on lasts until the end of the month that it was bought in.
pub data AddOn { name: Text, price: Amount, days: Days?, allowances: List<Allowance> = [] }

// With no `size` it's unlimited. An empty list of destinations or bands allows them all.
pub data Allowance {
  name: Text,
  service: Service,
  size: Units?,
  destinations: List<Text> = [],
  bands: List<Text> = [],
  rolls_over: Bool = false,
}

pub data Rate { price: Price, rounding: Rounding }

// Data has no destination. A rate with no band is for each band that has none of its own.
data RateKey { plan: Text, service: Service, destination: Text?, band: Text? }

pub type Tariff {
  pub readonly settings: Settings,
  pub readonly prefixes: Prefixes,
  pub readonly bands: Bands,
  pub readonly plans: Map<Text, Plan> = Map(),
  pub readonly addons: Map<Text, AddOn> = Map(),
  destinations: Set<Text>,
  rates: Map<RateKey, Rate> = Map(),
}

// Reads the tables, and checks that each name in one is defined in another.
pub fn Tariff.load<E>(text_of: fn(File) -> Text fails E) -> Tariff {
  settings = parse_settings(text_of(:settings))
  known = prefixes.parse(text_of(:prefixes), settings.dialing)
  bands = Bands.parse(text_of(:bands))
  var tariff = Tariff { settings, prefixes: known, bands, destinations: Set.of(known.values()) }
  tariff.add_plans(text_of(:plans))
  tariff.add_addons(text_of(:addons))
  tariff.add_rates(text_of(:rates))
  tariff.add_allowances(text_of(:allowances))
  tariff
}

pub fn Tariff.rate(self, plan: Str, service: Service, destination: Text?, band: Str) -> Rate? {
  key = RateKey { plan, service, destination, band }
  @rates.get(key) else @rates.get(RateKey { ..key, band: none })
}

fn parse_settings(text: Str) -> Settings {
  columns: [Str] = ["time_zone", "kilobyte", "cent_rounding"]
  [row] = tables.rows(:settings, text, columns, optional: dialing.setting_names)
    else fail problems.in_file(:settings, "there has to be exactly one row below the header")

  Settings {
    zone_name: row.cell("time_zone"),
    zone: tzdata.load(row.cell("time_zone"))
      else fail row.misfit("time_zone", "like Europe/London"),
    kilobyte: parse_kilobyte(row.cell("kilobyte")) else fail row.misfit("kilobyte", "1000 or 1024"),
    cent_rounding: CentRounding.from_name(row.cell("cent_rounding"))
      else fail row.misfit("cent_rounding", "nearest, up or down"),
    dialing: Dialing.parse(row),
  }
}

fn parse_kilobyte(text: Str) -> Kilobyte? { Kilobyte.of(try text.to_int()) }

fn Tariff.add_plans(edit self, text: Str) {
  for row in tables.rows(:plans, text, ["plan", "monthly_fee"]) {
    name = @new_product_name(row, "plan")
    @plans[name] = Plan { name, monthly_fee: money_in(row, "monthly_fee") }
  }
}

fn Tariff.add_addons(edit self, text: Str) {
  for row in tables.rows(:addons, text, ["addon", "price", "days"]) {
    name = @new_product_name(row, "addon")
    days = parse_days(row.cell("days"))
    if days is none and row.cell("days") != "" { fail row.misfit("days", "1 or more, or blank") }
    @addons[name] = AddOn { name, price: money_in(row, "price"), days }
  }
}

fn parse_days(text: Str) -> Days? { Days.of(try text.parse_digits(10)) }

fn Tariff.new_product_name(self, row: Row, column: Str) -> Text {
  name = row.name(column)
  if @plans.has(name) or @addons.has(name) {
    fail row.problem("there's already a plan or an add-on named {name}")
  }

  name
}

fn Tariff.add_rates(edit self, text: Str) {
  columns: [Str] = ["plan", "service", "destination", "band", "price", "minimum", "step"]
  for row in tables.rows(:rates, text, columns) {
    key = @rate_key_in(row)
    if @rates.has(key) { fail row.problem("an earlier row already sets this rate") }
    @rates[key] = Rate {
      price: money.parse_price(row.cell("price")) else fail row.misfit("price", "like 0.125"),
      rounding: @rounding_in(row, key.service),
    }
  }
}

fn Tariff.rate_key_in(self, row: Row) -> RateKey {
  plan = row.cell("plan")
  if not @plans.has(plan) { fail row.misfit("plan", "in plans.csv") }
  service = service_in(row)
  destinations = @destinations_in(row, "destination", service)
  if service != :data and destinations.size != 1 {
    fail row.misfit("destination", "one name from prefixes.csv")
  }

  bands = @bands_in(row, "band")
  if bands.size > 1 { fail row.misfit("band", "one name from bands.csv, or blank") }
  RateKey { plan, service, destination: destinations.first(), band: bands.first() }
}

fn Tariff.rounding_in(self, row: Row, service: Service) -> Rounding {
  minimum = if row.cell("minimum") == "" { 0 } else { @amount_in(row, "minimum", service) }
  step = if row.cell("step") == "" { 1 } else { @amount_in(row, "step", service) }
  Rounding { minimum, step: Step.of(step) else fail row.misfit("step", "more than 0") }
}

fn Tariff.add_allowances(edit self, text: Str) {
  columns: [Str] = ["product", "allowance", "service", "amount", "destinations", "bands"]
  for row in tables.rows(:allowances, text, columns, optional: ["rollover"]) {
    allowance = @allowance_in(row)
    product = row.cell("product")
    if edit @plans.get(product) is some(plan) {
      include(edit plan.allowances, allowance, row)
    } else if edit @addons.get(product) is some(addon) {
      if allowance.rolls_over { fail row.misfit("rollover", "blank for an add-on") }
      include(edit addon.allowances, allowance, row)
    } else {
      fail row.misfit("product", "in plans.csv or addons.csv")
    }
  }
}

fn include(edit allowances: List<Allowance>, take allowance: Allowance, row: Row) {
  if allowances.any(other => other.name == allowance.name) {
    fail row.problem("{row.cell("product")} already has an allowance named {allowance.name}")
  }

  allowances.push(allowance)
}

fn Tariff.allowance_in(self, row: Row) -> Allowance {
  service = service_in(row)
  Allowance {
    name: row.name("allowance"),
    service,
    size: if row.cell("amount") == "unlimited" { none } else { @amount_in(row, "amount", service) },
    destinations: @destinations_in(row, "destinations", service),
    bands: @bands_in(row, "bands"),
    rolls_over: rollover_in(row),
  }
}

fn rollover_in(row: Row) -> Bool {
  match row.cell("rollover") {
    "" => false
    "yes" if row.cell("amount") == "unlimited" =>
      fail row.misfit("rollover", "blank for an unlimited allowance")
    "yes" => true
    else => fail row.misfit("rollover", "yes or blank")
  }
}

fn Tariff.destinations_in(self, row: Row, column: Str, service: Service) -> List<Text> {
  names: List<Text> = row.cell(column).words().map(word => Text(word))
  if service == :data and not names.is_empty() { fail row.misfit(column, "blank for data") }
  if not names.all(name => @destinations.has(name)) { fail row.misfit(column, "in prefixes.csv") }
  names
}

fn Tariff.bands_in(self, row: Row, column: Str) -> List<Text> {
  names: List<Text> = row.cell(column).words().map(word => Text(word))
  if not names.all(name => @bands.has(name)) { fail row.misfit(column, "in bands.csv") }
  names
}

fn Tariff.amount_in(self, row: Row, column: Str, service: Service) -> Units {
  service.parse_amount(row.cell(column), @settings.kilobyte)
    else fail row.misfit(column, "a whole amount like {service.sample_amounts}")
}

fn service_in(row: Row) -> Service {
  Service.from_name(row.cell("service")) else fail row.misfit("service", "call, message or data")
}

fn money_in(row: Row, column: Str) -> Amount {
  money.parse_amount(row.cell(column)) else fail row.misfit(column, "like 12.50")
}
