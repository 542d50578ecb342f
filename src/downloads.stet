// A download's rows, oldest first.
import time { Date }
import ./rows { Row }

pub type Rows = List<Row> where it.size > 0

pub data Download { name: Text, rows: Rows }

pub fn Download.first_date(self) -> Date { @rows[0].date }
pub fn Download.last_date(self) -> Date { @rows[@rows.size - 1].date }
pub fn Download.is_within_a_day(self) -> Bool { @first_date() == @last_date() }
