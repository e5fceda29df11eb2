// A fleet's records count time in whole months from their start.
import time

pub const max_months = 60

pub type Month = Int where 0 <= it < max_months

// Which months a fleet's records cover. Month 0 is `start`.
pub data Calendar { start: time.YearMonth, last_month: Month }

pub fn Calendar.month_count(self) -> Int { @last_month + 1 }

fn Calendar.year_month(self, month: Month) -> time.YearMonth {
  @start.plus_months(month) else panic("the records' months all have dates")
}

// A day that's past the end of the month gives its last day.
pub fn Calendar.date(self, month: Month, day: Int) -> time.Date {
  @year_month(month).first_day().with_day(day)
}

pub fn Calendar.name(self, month: Month) -> Text {
  it = @year_month(month)
  "{time.month_names[it.month - 1]} {it.year}"
}

pub fn Calendar.short_name(self, month: Month) -> Text {
  it = @year_month(month)
  "{time.month_names[it.month - 1].first_bytes(3)} {it.year}"
}

pub fn Calendar.in_digits(self, month: Month) -> Text { "{@year_month(month)}" }

test "months are named from the start of the records" {
  calendar = Calendar { start: time.YearMonth { year: 2021, month: 3 }, last_month: 17 }
  expect calendar.name(0) == "March 2021" and calendar.short_name(17) == "Aug 2022"
  expect calendar.in_digits(9) == "2021-12" and calendar.in_digits(10) == "2022-01"
  expect "{calendar.date(11, 1)}" == "2022-02-01" and "{calendar.date(11, 31)}" == "2022-02-28"
}
