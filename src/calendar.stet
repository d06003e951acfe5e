// The months that a file has bills for.
import time

// The days that a bill is for. `end` is the first moment after them.
pub data Month { first_day: time.Date, last_day: time.Date, start: Moment, end: Moment }
  where start < end

pub fn Month.has(self, at: Moment) -> Bool { @start <= at < @end }

// The months are oldest first, with no gap or overlap.
pub type Calendar { pub readonly months: List<Month> }
  claim @months.size > 0
  claim every i in 1..@months.size { @months[i - 1].end == @months[i].start }
  claim every j, later in @months {
    every earlier in @months[..j] { earlier.end <= later.start }
  }

pub fn Calendar.new(first: Month) -> Calendar { Calendar { months: [first] } }

pub fn Calendar.add(edit self, month: Month) {
  require month.start == @last().end

  @months.push(month)
}

pub fn Calendar.last(self) -> Month { @months[@months.size - 1] }

pub fn Calendar.has(self, at: Moment) -> Bool { @months[0].start <= at < @last().end }

// Returns the position of the month that has this moment.
pub fn Calendar.place_of(self, at: Moment) -> Size {
  require @has(at)
  claim result < @months.size and every i, month in @months { month.has(at) == (i == result) }

  @months.partition_point(month => month.end <= at)
}

// Returns the position of the month that has this day, if any does.
pub fn Calendar.find_day(self, day: time.Date) -> Size? {
  claim if result is some(i) {
    i < @months.size and @months[i].first_day <= day <= @months[i].last_day
  }

  place = @months.partition_point(month => month.last_day < day)
  month = try @months.get(place)
  if month.first_day <= day { place } else { none }
}

pub fn Calendar.describe(self) -> Text {
  whose = if @months.size == 1 { "the bill's month" } else { "the bills' months" }
  "{whose}, {@months[0].first_day} to {@last().last_day}"
}
