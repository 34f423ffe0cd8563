// How old a quote says that its review is.
import time { YearMonth }

// It goes by UTC, so that every reader sees the same one.
pub fn month_of(moment: Moment) -> YearMonth { time.date(moment).year_month() }
