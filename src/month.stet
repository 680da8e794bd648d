// The period that allowances are counted in, which is a calendar month in UTC.
import time

// A month is kept as its first day, since a date can be part of a table's key.
pub type Month = time.Date

pub fn month_of(moment: Moment) -> Month { time.date(moment).year_month().first_day() }

pub fn end_of(month: Month) -> Moment { month.year_month().last_day().start_of_day() + 24h }
