// How far a row's date may lag behind those of the rows that were posted before it.
import time { Date }
import ./rows { Row }

pub const max_days = 7

pub fn can_be_posted_after(date: Date, ahead: Date) -> Bool {
  time.days_between(date, ahead) <= max_days
}

pub fn is_within_limit(all: [Row]) -> Bool {
  claim result == every at in 0..all.size {
    every ahead in 0..at { time.days_between(all[at].date, all[ahead].date) <= 7 }
  }

  var latest = 0
  for at, row in all {
    if not can_be_posted_after(row.date, all[latest].date) { return false }
    if time.days_between(all[latest].date, row.date) > 0 { latest = at }
  }

  true
}
