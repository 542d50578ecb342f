// --settle, which replaces rows that hadn't settled.
import server/scenarios { run_command }
import ../main { bare_joins, command, fuel_held, is_disagreement, run_on, with_tool, written }

with scenarios

const fuel_settled = """
  2026-02-02,Fee,-5.00,532.60
  2026-01-31,Fuel,-62.40,537.60
  2026-01-29,RENT FEB,-900.00,600.00
  """

test "--settle replaces a hold that settled for another amount" {
  history = """
    2026-01-28,Client,500.00,1500.00,,jan.csv:2
    "2026-01-29","Rent","-900.00","600.00","","jan.csv:3 feb.csv:4"
    "2026-01-31","Fuel","-62.40","537.60","","feb.csv:3"
    "2026-02-02","Fee","-5.00","532.60","","feb.csv:2"
    """
  report = """
    replaced: jan.csv:4 2026-01-30 "Fuel hold" -50.00: check, feb.csv has no row of that amount
    4 rows from 2 downloads, 2026-01-28 to 2026-02-02; 1 repeat merged; 1 row replaced; no gaps
    """
  expect run_on([("jan.csv", fuel_held), ("feb.csv", fuel_settled)], "--settle {each(1, 31)}")
    == written(history, report)
}

test "without --settle, a hold that settled is a disagreement, which mentions the option" {
  result = run_on([("jan.csv", fuel_held), ("feb.csv", fuel_settled)])
  expect result.exit_code == 3 and result.stdout == "" and result.stderr.contains("--settle DAYS")
}

test "--settle takes a whole number from 1 to 31" {
  with_tool(() => {
    result = run_command("{command} --settle {each("0", "32", "-1", "1.5", "7d", "")}")
    expect result.exit_code == 2 and result.stdout == ""
  })
}

test "no row is reported as replaced if the history isn't written" {
  files = [("jan.csv", fuel_held), ("feb.csv", fuel_settled)]
  result = run_on(files, "--settle 1 -o missing/o.csv")
  expect result.exit_code == 4 and not result.stderr.contains("replaced")
}

test "--settle says where each row of a reordered day went" {
  older = """
    2026-01-29,Client,500.00,1500.00
    2026-01-30,Cafe,-4.50,1495.50
    2026-01-30,Cafe,-4.50,1491.00
    """
  newer = """
    2026-01-30,Client,200.00,1700.00
    2026-01-30,POS CAFE,-4.50,1695.50
    2026-01-30,POS CAFE,-4.50,1691.00
    2026-02-02,Rent,-900.00,791.00
    """
  history = """
    2026-01-29,Client,500.00,1500.00,,jan.csv:2
    2026-01-30,Client,200.00,1700.00,,feb.csv:2
    "2026-01-30","POS CAFE","-4.50","1695.50","","feb.csv:3"
    "2026-01-30","POS CAFE","-4.50","1691.00","","feb.csv:4"
    "2026-02-02","Rent","-900.00","791.00","","feb.csv:5"
    """
  report = """
    replaced: jan.csv:3 2026-01-30 "Cafe" -4.50: now feb.csv:3
    replaced: jan.csv:4 2026-01-30 "Cafe" -4.50: now feb.csv:4
    {bare_joins("2026-01-29 to 2026-01-30")}
    5 rows from 2 downloads, 2026-01-29 to 2026-02-02; 0 repeats merged; 2 rows replaced; no gaps
    """
  expect run_on([("jan.csv", older), ("feb.csv", newer)], "--settle 1") == written(history, report)
}

test "--settle may list a reordered purchase and refund twice, and notes the day" {
  older = """
    2026-01-30,Shop,-20.00,1480.00
    2026-01-30,Refund,20.00,1500.00
    2026-01-30,Cafe,-4.50,1495.50
    """
  newer = """
    2026-01-30,Shop,-20.00,1480.00
    2026-01-30,Cafe,-4.50,1475.50
    2026-01-30,Refund,20.00,1495.50
    2026-02-02,Rent,-900.00,595.50
    """
  result = run_on(
    [("jan.csv", "2026-01-29,Client,500.00,1500.00\n{older}"), ("feb.csv", newer)],
    "--settle 3",
  )
  expect result.exit_code == 0
  expect result.stdout.count("Shop") == 2 and result.stdout.count("Refund") == 2
  expect result.stderr.contains("note: check 2026-01-30: ")
  expect result.stderr.ends_with("; 1 row replaced; no gaps\n")
}

test "a dropped hold is replaced only within the last days, and a real gap stays" {
  older = """
    2026-01-27,Client,500.00,1500.00
    2026-01-28,Hotel hold,-200.00,1300.00
    2026-01-30,Cafe,-4.50,1295.50
    """
  newer = """
    2026-01-27,CLIENT,500.00,1500.00
    2026-01-30,Cafe,-4.50,1495.50
    2026-02-02,Rent,-900.00,595.50
    """
  files = [("jan.csv", older), ("feb.csv", newer), ("apr.csv", "2026-04-01,Client,300.00,1000.00")]
  expect is_disagreement(run_on(files, "--settle 2"))

  history = """
    2026-01-27,CLIENT,500.00,1500.00,,feb.csv:2 jan.csv:2
    "2026-01-30","Cafe","-4.50","1495.50","","feb.csv:3"
    "2026-02-02","Rent","-900.00","595.50","","feb.csv:4"
    2026-04-01,Client,300.00,1000.00,104.50,apr.csv:2
    """
  report = """
    replaced: jan.csv:3 2026-01-28 "Hotel hold" -200.00: check, feb.csv has no row of that amount
    replaced: jan.csv:4 2026-01-30 "Cafe" -4.50: now feb.csv:3
    gap: 2026-02-02 to 2026-04-01: a download is missing, worth 104.50 net
      the balance is 595.50 after feb.csv:4, but 700.00 before apr.csv:2
    4 rows from 3 downloads, 2026-01-27 to 2026-04-01; 1 repeat merged; 2 rows replaced; 1 gap
    """
  expect run_on(files, "--settle 3") == written(history, report, exit_code: 1)
}

test "a download that replaces a row may be replaced whole, and still counts" {
  newest = """
    2026-03-04,Fuel,-62.40,1437.60
    2026-03-04,Lunch,-20.00,1417.60
    2026-03-09,Client,100.00,1517.60
    """
  files = [
    ("c.csv", "2026-03-02,Client,500.00,1500.00\n2026-03-03,Fuel hold,-50.00,1450.00"),
    ("b.csv", "2026-03-03,Fuel,-60.00,1440.00\n2026-03-04,Lunch,-20.00,1420.00"),
    ("a.csv", newest),
  ]
  history = """
    2026-03-02,Client,500.00,1500.00,,c.csv:2
    "2026-03-04","Fuel","-62.40","1437.60","","a.csv:2"
    "2026-03-04","Lunch","-20.00","1417.60","","a.csv:3"
    2026-03-09,Client,100.00,1517.60,,a.csv:4
    """
  report = """
    replaced: b.csv:2 2026-03-03 "Fuel" -60.00: check, a.csv has no row of that amount
    replaced: b.csv:3 2026-03-04 "Lunch" -20.00: now a.csv:3
    replaced: c.csv:3 2026-03-03 "Fuel hold" -50.00: check, b.csv has no row of that amount
    {bare_joins("2026-03-02 to 2026-03-04")}
    4 rows from 3 downloads, 2026-03-02 to 2026-03-09; 0 repeats merged; 3 rows replaced; no gaps
    """
  expect run_on(files, "--settle 2") == written(history, report)
}

test "--settle keeps a purchase that was posted before a backdated one of the same amount" {
  older = "2026-01-29,Cafe,-4.50,95.50\n2026-01-28,Bakery,-4.50,91.00"
  newer = """
    2026-01-27,Bakery,-4.50,91.00
    2026-02-02,Cafe,-4.50,86.50
    2026-02-03,Fee,-5.00,81.50
    """
  history = """
    "2026-01-29","Cafe","-4.50","95.50","","a.csv:2"
    "2026-01-27","Bakery","-4.50","91.00","","b.csv:2"
    "2026-02-02","Cafe","-4.50","86.50","","b.csv:3"
    "2026-02-03","Fee","-5.00","81.50","","b.csv:4"
    """
  report = """
    replaced: a.csv:3 2026-01-28 "Bakery" -4.50: now b.csv:2
    {bare_joins("2026-01-29 to 2026-01-27")}
    4 rows from 2 downloads, 2026-01-27 to 2026-02-03; 0 repeats merged; 1 row replaced; no gaps
    """
  expect run_on([("a.csv", older), ("b.csv", newer)], "--settle 3") == written(history, report)
}

const client_and_shop = "2026-01-29,Client,500.00,1500.00\n2026-01-30,Shop,-20.00,1480.00"

test "with --settle, downloads whose dates don't overlap keep their gap" {
  later = "2026-02-02,Rent,-900.00,600.00\n2026-02-03,Client,100.00,700.00"
  history = """
    2026-01-29,Client,500.00,1500.00,,jan.csv:2
    "2026-01-30","Shop","-20.00","1480.00","","jan.csv:3"
    "2026-02-02","Rent","-900.00","600.00","20.00","feb.csv:2"
    2026-02-03,Client,100.00,700.00,,feb.csv:3
    """
  files = [("jan.csv", client_and_shop), ("feb.csv", later)]
  report = """
    gap: 2026-01-30 to 2026-02-02: a download is missing, worth 20.00 net
      the balance is 1480.00 after jan.csv:3, but 1500.00 before feb.csv:2
      check for rows listed twice: the bank may have changed those from jan.csv:3 on
    4 rows from 2 downloads, 2026-01-29 to 2026-02-03; 0 repeats merged; 1 gap
    """
  expect run_on(files, each("", "--settle 7")) == written(history, report, exit_code: 1)
}

test "--settle keeps a purchase whose refund another download has" {
  noon = """
    2026-01-30,Shop,-20.00,1480.00
    2026-01-30,Shop refund,20.00,1500.00
    2026-01-30,Cafe,-4.50,1495.50
    """
  later = "2026-01-30,Cafe,-4.50,1495.50\n2026-02-02,Rent,-900.00,595.50"
  history = """
    2026-01-29,Client,500.00,1500.00,,jan.csv:2
    "2026-01-30","Shop","-20.00","1480.00","","jan.csv:3 noon.csv:2"
    2026-01-30,Shop refund,20.00,1500.00,,noon.csv:3
    "2026-01-30","Cafe","-4.50","1495.50","","feb.csv:2 noon.csv:4"
    "2026-02-02","Rent","-900.00","595.50","","feb.csv:3"
    """
  files = [("jan.csv", client_and_shop), ("noon.csv", noon), ("feb.csv", later)]
  report = """
    note: check 2026-01-30: its balance returns to an earlier value, so the overlap may be shorter than it looks
    5 rows from 3 downloads, 2026-01-29 to 2026-02-02; 2 repeats merged; no gaps
    """
  expect run_on(files, each("", "--settle 7")) == written(history, report)
}

test "with --settle, downloads of the same latest date still disagree" {
  morning = "2026-01-29,Client,500.00,1500.00\n2026-01-30,Fuel hold,-50.00,1450.00"
  evening = """
    2026-01-29,Client,500.00,1500.00
    2026-01-30,Fuel,-62.40,1437.60
    2026-01-30,Cafe,-4.50,1433.10
    """
  expect is_disagreement(run_on([("a.csv", morning), ("b.csv", evening)], "--settle 7"))
}
