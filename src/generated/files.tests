// Writes a case as the files that the command reads.
import ./cases { Case, Plan, Way, id_of, month_days, show_cents }
import ./model { model }

// Each prefix is without what the country's numbers start with.
const prefix_rows: [(Str, Str); 3] = [("12", "far"), ("1", "near"), ("123", "near")]

const plans = "plan,monthly_fee\nsmall,3\nlarge,7"
const addons = "addon,price,days\nboost,2,\npass,1,1\nseason,5,45"
const bands = "band,days,from,to\nday,mon-sun,08:00,20:00\nnight,mon-sun,20:00,08:00"

const rates = """
  plan,service,destination,band,price,minimum,step
  small,call,near,,0.60,10s,4s
  small,call,near,night,0.30,10s,4s
  small,call,far,,1.20,10s,4s
  small,message,near,,0.115,,
  small,message,far,,0.201,2,
  small,data,,,3000,,10B
  large,call,near,,0.06,,
  large,call,far,,0.90,,
  large,message,near,,0.05,,
  large,message,far,,0.10,,
  large,data,,,1000,,7B
  """

const allowances = """
  product,allowance,service,amount,destinations,bands,rollover
  small,talk,call,40s,near,,yes
  small,texts,message,20,near,day,yes
  small,data,data,50B,,,
  large,talk,call,62s,,,
  large,nights,call,unlimited,near,night,
  large,texts,message,45,,,
  large,data,data,31B,,,yes
  boost,data,data,25B,,,
  pass,data,data,15B,,,
  season,data,data,35B,,,
  """

// Returns the records and each of the tariff's tables, by their names.
pub fn files_for(case: Case) -> Map<Text, Text> {
  Map.of_pairs<Text, Text>([
    ("records.csv", case.records()),
    ("settings.csv", case.settings()),
    ("plans.csv", plans),
    ("addons.csv", addons),
    ("prefixes.csv", case.prefixes()),
    ("bands.csv", bands),
    ("rates.csv", rates),
    ("allowances.csv", allowances),
  ])
}

fn Case.settings(self) -> Text {
  var header = "time_zone,kilobyte,cent_rounding"
  var row = "{@calendar.zone},{@kilobyte},{@rounding.name}"
  if @country != :unset {
    header.add(",country_code,national_prefix,international_prefix")
    row.add(",{@country.code},{@country.national},{@country.international}")
  }

  "{header}\n{row}"
}

fn Case.prefixes(self) -> Text {
  var lines: List<Text> = ["prefix,destination"]
  for i, (digits, destination) in prefix_rows {
    for way in [@prefix_ways[i].0, @prefix_ways[i].1] {
      lines.push_unique("{@country.start(way)}{digits},{destination}")
    }
  }

  lines.join("\n")
}

fn Case.records(self) -> Text {
  var text = ""
  for i, event in @events { text.add(@line(i, @stamp(i), event.way, event.billed)) }

  for i, event in @events {
    cents = event.billed_again else continue
    text.add(@line(i, "{@stamp(i)}+0{@time_of(i).offset}:00", event.way_again, cents))
  }

  @with_bills(text)
}

// Returns the records with a bill for one more month. Each fee then needs a day.
pub fn with_next_month(case: Case) -> Text {
  var text = case.records()
  for plan in Plan.all {
    text = text.replace("fee,{plan.name}", "fee,{case.calendar.date(0, 1)},{plan.name}")
  }

  next = case.calendar.first_month + case.last_month
  month = "{case.calendar.year + next / 12}-{(next % 12 + 1).zero_pad(2)}"
  "{text}bill,ann,{month}-01,{month}-28\n"
}

// Returns the same lines, with each item billed at the model's price. Generated amounts hardly ever
// come to that.
pub fn rightly_billed(case: Case) -> Text {
  var text = "", repeats = "", unbilled = model(case).map(month => month.items)
  for i, event in case.events {
    cents = unbilled[case.time_of(i).month].swap_remove(id_of(i, event.action))?.repriced else 0
    text.add(case.line(i, case.stamp(i), event.way, cents))
    if event.billed_again is not none {
      repeats.add(case.line(i, case.stamp(i), event.way_again, 0))
    }
  }

  for month, fees in unbilled {
    for plan, fee in fees {
      text.add("fee,{case.calendar.date(month, 1)},{plan},{show_cents(fee.repriced)}\n")
    }
  }

  case.with_bills(text + repeats)
}

// The last month's bill is the first line, and any others are the last ones.
fn Case.with_bills(self, lines: Str) -> Text {
  earlier = List.filled_by(@last_month, month => @bill_line(month)).join("")
  "{@bill_line(@last_month)}plan,2026-01-01 00:00,small\n{lines}{earlier}"
}

fn Case.bill_line(self, month: Int) -> Text {
  "bill,ann,{@calendar.date(month, 1)},{@calendar.date(month, month_days[month])}\n"
}

fn Case.line(self, index: Int, stamp: Str, way: Way, cents: Int) -> Text {
  event = @events[index]
  id = id_of(index, event.action)
  billed = show_cents(cents)
  match event.action {
    :call(number, seconds) => "call,{stamp},{id},{@written(number, way)},{seconds},{billed}\n"
    :message(number, count) => "message,{stamp},{id},{@written(number, way)},{count},{billed}\n"
    :part(_, bytes, _) => "data,{stamp},{id},{@part_number(index)},{bytes},{billed}\n"
    :buy(addon) => "addon,{stamp},{id},{addon.name},{billed}\n"
    :switch_plan => "plan,{stamp},{@held_at(@time_of(index)).name}\n"
    :fee(plan) if @last_month == 0 => "fee,{plan.name},{billed}\n"
    :fee(plan) => "fee,{stamp.cut(' ').0},{plan.name},{billed}\n"
  }
}

fn Case.stamp(self, index: Int) -> Text {
  time = @time_of(index)
  "{@calendar.date(time.month, time.day)} {time.hour.zero_pad(2)}:00:00"
}
