// The records cover three years, and count time in whole months from their start.
import time

const first_year = 2024
pub const month_count = 36
pub const last_month = month_count - 1

pub type Month = Int where 0 <= it <= last_month

pub fn year_of(month: Month) -> Int { first_year + month / 12 }

pub fn first_day(month: Month) -> time.Date {
  time.Date.of(year_of(month), month % 12 + 1, 1) else panic("every month has a first day")
}

pub fn month_name(month: Month) -> Text { "{time.month_names[month % 12]} {year_of(month)}" }

pub fn short_month_name(month: Month) -> Text {
  "{time.month_names[month % 12].first_bytes(3)} {year_of(month)}"
}

pub fn month_in_digits(month: Month) -> Text { "{year_of(month)}-{(month % 12 + 1).zero_pad(2)}" }

expect month_name(0) == "January 2024"
expect short_month_name(last_month) == "Dec 2026"
expect month_in_digits(0) == "2024-01" and month_in_digits(last_month) == "2026-12"
expect "{first_day(13)}" == "2025-02-01"
