// The direction in which a download's rows are read.
import server/scenarios
import ../main { bare_joins, run_on, written }

with scenarios

test "a short download with backdated rows is read in the direction that adds up" {
  week = """
    2026-02-09,Taxi,-25.00,625.00
    2026-02-11,Cafe,-5.00,650.00
    2026-02-12,Ink,-130.00,655.00
    2026-02-12,Power,-190.00,785.00
    """
  history = """
    "2026-02-12","Power","-190.00","785.00","","week.csv:5"
    "2026-02-12","Ink","-130.00","655.00","","week.csv:4"
    "2026-02-11","Cafe","-5.00","650.00","","week.csv:3"
    "2026-02-09","Taxi","-25.00","625.00","","week.csv:2"
    """
  report = "4 rows from 1 download, 2026-02-09 to 2026-02-12; 0 repeats merged; no gaps"
  expect run_on([("week.csv", week)]) == written(history, report)
}

test "two rows that run against their dates agree with a longer download" {
  full = """
    2026-01-07,Fee,-1.00,100.00
    2026-01-10,Cafe,-5.00,95.00
    2026-01-08,Taxi,-7.00,88.00
    """
  short = """
    2026-01-08,TAXI 12,-7.00,88.00
    2026-01-10,POS CAFE,-5.00,95.00
    """
  history = """
    "2026-01-07","Fee","-1.00","100.00","","full.csv:2"
    "2026-01-10","Cafe","-5.00","95.00","","full.csv:3 short.csv:3"
    "2026-01-08","Taxi","-7.00","88.00","","full.csv:4 short.csv:2"
    """
  report = "3 rows from 2 downloads, 2026-01-07 to 2026-01-10; 2 repeats merged; no gaps"
  expect run_on([("full.csv", full), ("short.csv", short)]) == written(history, report)
}

test "equal amounts with the wrong sign stay in date order, and show gaps" {
  week = """
    2026-01-05,Cafe,5.00,95.00
    2026-01-06,Cafe,5.00,90.00
    2026-01-07,Cafe,5.00,85.00
    """
  history = """
    2026-01-05,Cafe,5.00,95.00,,week.csv:2
    "2026-01-06","Cafe","5.00","90.00","-10.00","week.csv:3"
    "2026-01-07","Cafe","5.00","85.00","-10.00","week.csv:4"
    """
  report = """
    gap: 2026-01-05 to 2026-01-06: rows are missing within a download, worth -10.00 net
      the balance is 95.00 after week.csv:2, but 85.00 before week.csv:3
    gap: 2026-01-06 to 2026-01-07: rows are missing within a download, worth -10.00 net
      the balance is 90.00 after week.csv:3, but 80.00 before week.csv:4
    3 rows from 1 download, 2026-01-05 to 2026-01-07; 0 repeats merged; 2 gaps
    """
  expect run_on([("week.csv", week)]) == written(history, report, exit_code: 1)
}

test "two equal purchases that run against their dates agree with a longer download" {
  full = """
    2026-03-02,Invoice 7,300.00,800.00
    2026-03-05,Cafe,-4.50,795.50
    2026-03-04,Cafe,-4.50,791.00
    2026-03-06,Rent,-500.00,291.00
    """
  short = "2026-03-05,Cafe,-4.50,795.50\n2026-03-04,Cafe,-4.50,791.00"
  history = """
    2026-03-02,Invoice 7,300.00,800.00,,a.csv:2
    "2026-03-05","Cafe","-4.50","795.50","","a.csv:3 b.csv:2"
    "2026-03-04","Cafe","-4.50","791.00","","a.csv:4 b.csv:3"
    "2026-03-06","Rent","-500.00","291.00","","a.csv:5"
    """
  report = "4 rows from 2 downloads, 2026-03-02 to 2026-03-06; 2 repeats merged; no gaps"
  expect run_on([("a.csv", full), ("b.csv", short)]) == written(history, report)
}

test "two equal purchases that run against their dates join two other downloads" {
  files = [
    ("a.csv", "2026-03-01,Fee,-25.00,500.00\n2026-03-02,Invoice 7,300.00,800.00"),
    ("b.csv", "2026-03-04,Cafe,-4.50,791.00\n2026-03-05,Cafe,-4.50,795.50"),
    ("c.csv", "2026-03-06,Rent,-500.00,291.00\n2026-03-09,Paper,-20.00,271.00"),
  ]
  history = """
    "2026-03-01","Fee","-25.00","500.00","","a.csv:2"
    2026-03-02,Invoice 7,300.00,800.00,,a.csv:3
    "2026-03-05","Cafe","-4.50","795.50","","b.csv:3"
    "2026-03-04","Cafe","-4.50","791.00","","b.csv:2"
    "2026-03-06","Rent","-500.00","291.00","","c.csv:2"
    "2026-03-09","Paper","-20.00","271.00","","c.csv:3"
    """
  report = """
    {bare_joins("2026-03-02 to 2026-03-05", "2 joins")}
    6 rows from 3 downloads, 2026-03-01 to 2026-03-09; 0 repeats merged; no gaps
    """
  expect run_on(files) == written(history, report)
}

test "downloads that only a filled break shows the direction of are turned" {
  files = [
    ("jan.csv", "2026-01-29,Hotel,-40.00,900.00\n2026-01-31,Fuel,-20.00,970.00"),
    ("feb.csv", "2026-02-02,Paper,-50.00,850.00\n2026-02-03,Phone,-30.00,940.00"),
  ]
  history = """
    "2026-01-31","Fuel","-20.00","970.00","","jan.csv:3"
    "2026-02-03","Phone","-30.00","940.00","","feb.csv:3"
    "2026-01-29","Hotel","-40.00","900.00","","jan.csv:2"
    "2026-02-02","Paper","-50.00","850.00","","feb.csv:2"
    """
  report = """
    {bare_joins("2026-01-29 to 2026-02-02", "3 joins")}
    4 rows from 2 downloads, 2026-01-29 to 2026-02-03; 0 repeats merged; no gaps
    """
  expect run_on(files) == written(history, report)
}

test "a short download's days may run one way and its rows the other, around a refund" {
  short =
    "2026-01-11,Cafe,-4.50,95.50\n2026-01-11,Refund,4.50,100.00\n2026-01-06,Rent,-900.00,100.00"
  history = """
    "2026-01-06","Rent","-900.00","100.00","","a.csv:4"
    "2026-01-11","Cafe","-4.50","95.50","","a.csv:2"
    2026-01-11,Refund,4.50,100.00,,a.csv:3
    """
  report = "3 rows from 1 download, 2026-01-06 to 2026-01-11; 0 repeats merged; no gaps"
  expect run_on([("a.csv", short)]) == written(history, report)

  history_of_both = """
    "2026-01-06","Rent","-900.00","100.00","","a.csv:4 b.csv:5"
    "2026-01-11","Cafe","-4.50","95.50","","a.csv:2 b.csv:3"
    2026-01-11,Refund,4.50,100.00,,a.csv:3 b.csv:4
    "2026-01-12","Fee","-5.00","95.00","","b.csv:2"
    """
  longer = "2026-01-12,Fee,-5.00,95.00\n{short}"
  report_of_both = "4 rows from 2 downloads, 2026-01-06 to 2026-01-12; 3 repeats merged; no gaps"
  expect run_on([("a.csv", short), ("b.csv", longer)]) == written(history_of_both, report_of_both)
}

test "downloads whose days run one way and rows the other don't list a sweep twice" {
  first = """
    2026-01-06,Sale,70.00,70.00
    2026-01-06,Sweep,-70.00,0.00
    2026-01-05,Sale,20.00,20.00
    2026-01-05,Sweep,-20.00,0.00
    """
  second = """
    2026-01-07,Sale,30.00,30.00
    2026-01-06,Sale,70.00,70.00
    2026-01-06,Sweep,-70.00,0.00
    """
  history = """
    2026-01-05,Sale,20.00,20.00,,a.csv:4
    "2026-01-05","Sweep","-20.00","0.00","","a.csv:5"
    2026-01-06,Sale,70.00,70.00,,a.csv:2 b.csv:3
    "2026-01-06","Sweep","-70.00","0.00","","a.csv:3 b.csv:4"
    2026-01-07,Sale,30.00,30.00,,b.csv:2
    """
  report = """
    note: check 2026-01-06: its balance returns to an earlier value, so the overlap may be shorter than it looks
    5 rows from 2 downloads, 2026-01-05 to 2026-01-07; 2 repeats merged; no gaps
    """
  expect run_on([("a.csv", first), ("b.csv", second)]) == written(history, report)
}
