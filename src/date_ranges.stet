// A range of dates, which includes both of its ends.
import time { Date }
import ./rows { Row }

pub data DateRange { earliest: Date, latest: Date }

pub const all_time = DateRange {
  earliest: Date { year: 0, month: 1, day: 1 },
  latest: Date { year: 9999, month: 12, day: 31 },
}

// The dates may be in any order.
pub fn DateRange.of(dates: [Date]) -> DateRange {
  claim dates.has(result.latest) and every date in dates { date <= result.latest }

  (some(earliest), some(latest)) = (dates.min(), dates.max()) else panic("there's a date")
  DateRange { earliest, latest }
}

// Since rows may be backdated, these needn't be the dates of the first row and the last.
pub fn DateRange.of_rows(all: [Row]) -> DateRange {
  claim is_latest(result.latest, all)

  DateRange.of(all.map(row => row.date))
}

pub spec fn is_latest(date: Date, all: [Row]) -> Bool {
  (any row in all { row.date == date }) and every row in all { row.date <= date }
}

pub fn DateRange.has(self, date: Date) -> Bool { @earliest <= date <= @latest }

pub fn DateRange.overlaps(self, other: DateRange) -> Bool {
  @earliest <= other.latest and other.earliest <= @latest
}

// Goes this many days further each way, or as far as there are dates.
pub fn DateRange.widened(self, days: Int) -> DateRange {
  DateRange {
    earliest: @earliest.plus_days(-days) else all_time.earliest,
    latest: @latest.plus_days(days) else all_time.latest,
  }
}
