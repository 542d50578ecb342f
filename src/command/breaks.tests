// Backdated rows, which leave breaks in one download that another's rows fill.
import server/scenarios
import ../main { bare_joins, run_on, written }

with scenarios

const january_with_a_break = """
  2026-01-29,Stamps,-10.00,990.00
  2026-01-31,Fuel,-20.00,970.00
  2026-01-31,Hotel,-40.00,900.00
  """
const february_with_a_break = """
  2026-02-02,Phone,-30.00,940.00
  2026-02-03,Paper,-50.00,850.00
  """
const history_without_breaks = """
  "2026-01-29","Stamps","-10.00","990.00","","jan.csv:2"
  "2026-01-31","Fuel","-20.00","970.00","","jan.csv:3"
  "2026-02-02","Phone","-30.00","940.00","","feb.csv:2"
  "2026-01-31","Hotel","-40.00","900.00","","jan.csv:4"
  "2026-02-03","Paper","-50.00","850.00","","feb.csv:3"
  """

test "a backdated row near the end of a download isn't a gap" {
  files = [("jan.csv", january_with_a_break), ("feb.csv", february_with_a_break)]
  report = """
    {bare_joins("2026-01-31 to 2026-02-03", "3 joins")}
    5 rows from 2 downloads, 2026-01-29 to 2026-02-03; 0 repeats merged; no gaps
    """
  expect run_on(files) == written(history_without_breaks, report)
}

test "breaks are filled though there's a real gap elsewhere" {
  files = [
    ("jan.csv", january_with_a_break),
    ("feb.csv", february_with_a_break),
    ("apr.csv", "2026-04-01,Rent,-600.00,375.00"),
  ]
  rent = `"2026-04-01","Rent","-600.00","375.00","125.00","apr.csv:2"`
  report = """
    {bare_joins("2026-01-31 to 2026-02-03", "3 joins")}
    gap: 2026-02-03 to 2026-04-01: a download is missing, worth 125.00 net
      the balance is 850.00 after feb.csv:3, but 975.00 before apr.csv:2
    6 rows from 3 downloads, 2026-01-29 to 2026-04-01; 0 repeats merged; 1 gap
    """
  expect run_on(files) == written("{history_without_breaks}\n{rent}", report, exit_code: 1)
}

test "a backdated row in downloads that overlap isn't a disagreement" {
  early = """
    2026-01-28,Stamps,-10.00,990.00
    2026-01-30,Fuel,-20.00,970.00
    2026-01-29,Hotel,-40.00,900.00
    """
  late = """
    2026-02-03,Paper,-50.00,850.00
    2026-02-02,Phone,-30.00,940.00
    2026-01-30,POS 77 FUEL,-20.00,970.00
    """
  history = """
    "2026-01-28","Stamps","-10.00","990.00","","jan.csv:2"
    "2026-01-30","Fuel","-20.00","970.00","","jan.csv:3 feb.csv:4"
    "2026-02-02","Phone","-30.00","940.00","","feb.csv:3"
    "2026-01-29","Hotel","-40.00","900.00","","jan.csv:4"
    "2026-02-03","Paper","-50.00","850.00","","feb.csv:2"
    """
  report = """
    {bare_joins("2026-01-29 to 2026-02-03", "2 joins")}
    5 rows from 2 downloads, 2026-01-28 to 2026-02-03; 1 repeat merged; no gaps
    """
  expect run_on([("jan.csv", early), ("feb.csv", late)]) == written(history, report)
}

test "several breaks at one join are filled, up to exactly 7 days back" {
  early = """
    2026-01-26,Stamps,-10.00,990.00
    2026-01-31,Cafe,-4.50,955.50
    2026-01-31,Cafe,-4.50,951.00
    2026-01-27,Hotel,-40.00,1111.00
    """
  late = """
    2026-02-02,Phone,-30.00,960.00
    2026-02-03,Client,200.00,1151.00
    """
  history = """
    "2026-01-26","Stamps","-10.00","990.00","","jan.csv:2"
    "2026-02-02","Phone","-30.00","960.00","","feb.csv:2"
    "2026-01-31","Cafe","-4.50","955.50","","jan.csv:3"
    "2026-01-31","Cafe","-4.50","951.00","","jan.csv:4"
    2026-02-03,Client,200.00,1151.00,,feb.csv:3
    "2026-01-27","Hotel","-40.00","1111.00","","jan.csv:5"
    """
  report = """
    {bare_joins("2026-01-26 to 2026-02-02", "4 joins")}
    6 rows from 2 downloads, 2026-01-26 to 2026-02-03; 0 repeats merged; no gaps
    """
  expect run_on([("jan.csv", early), ("feb.csv", late)]) == written(history, report)
}
