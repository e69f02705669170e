// Dates as the screens show them.
import time { Date }
import zone

pub fn in_full(date: Date) -> Text { zone.format("%A %-d %B %Y", date.start_of_day()) }

pub fn in_short(date: Date) -> Text { zone.format("%-d %b %Y", date.start_of_day()) }

expect in_full(Date { year: 2027, month: 1, day: 8 }) == "Friday 8 January 2027"
