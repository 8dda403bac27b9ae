// Dates as the page writes them, which is in English like the rest of it.
import time { Date, YearMonth }

pub fn long(date: Date) -> Text { "{date.day} {month(date.year_month())}" }

pub fn short(date: Date) -> Text {
  "{date.day} {time.month_names[date.month - 1][..3]} {date.year}"
}

pub fn month(of: YearMonth) -> Text { "{time.month_names[of.month - 1]} {of.year}" }

expect long(Date { year: 2027, month: 1, day: 31 }) == "31 January 2027"
expect short(Date { year: 2028, month: 12, day: 1 }) == "1 Dec 2028"
