// Time is counted in days from the start of year 0. These kingdoms have no leap years.
pub type Day = Int

pub const days_a_year = 365

pub fn years(count: Int) -> Day { count * days_a_year }

pub fn year_of(day: Day) -> Int { day / days_a_year }

// Says how long something lasted. Anything under a year is given to the day.
pub fn describe_span(days: Int) -> Text {
  if days == 0 { return "less than a day" }
  if days < days_a_year { return days.with_noun("day", "days") }
  (days / days_a_year).with_noun("year", "years")
}

expect year_of(years(1400) - 1) == 1399 and year_of(years(1400)) == 1400
expect [0, 1, 364].map(describe_span) == ["less than a day", "1 day", "364 days"]
expect [365, 729, 730].map(describe_span) == ["1 year", "1 year", "2 years"]
