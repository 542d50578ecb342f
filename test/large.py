#!/usr/bin/env python3
"""Runs the built program on large folders, and compares the history with the ledger."""
import csv
import datetime
import os
import random
import subprocess
from decimal import Decimal


def ledger(size, rows_per_day, draw_cents, first_day=datetime.date(2000, 1, 1), balance=0):
    """Returns rows of a date, an amount and a balance. `draw_cents` gives each amount."""
    rng, rows = random.Random(1), []
    for at in range(size):
        amount = draw_cents(rng)
        balance += amount
        date = first_day + datetime.timedelta(at // rows_per_day)
        rows.append([str(date), f"{amount / 100:.2f}", f"{balance / 100:.2f}"])
    return rows


def any_cents(rng):
    return rng.randint(-90000, 90000)


def often_refunded(rng):
    return rng.choice([-450, -450, 450, any_cents(rng)])


def backdated(rows):
    """Dates one row in twenty back by one to three days."""
    rng = random.Random(3)
    for date, amount, balance in rows:
        days = rng.randint(1, 3) if rng.random() < 0.05 else 0
        yield [str(datetime.date.fromisoformat(date) - datetime.timedelta(days)), amount, balance]


def cut(rows, size, step):
    return [rows[start:start + size] for start in range(0, len(rows), step)]


def cut_by_month(rows):
    months = {}
    for row in rows:
        months.setdefault(row[0][:7], []).append(row)
    return list(months.values())


def check(folder, rows, parts, exit_code=0, has_one_order=True, seconds=120):
    """Writes `parts` as downloads with shuffled names, of which half run newest first."""
    os.mkdir(folder)
    random.Random(2).shuffle(parts)
    for number, part in enumerate(parts):
        with open(f"{folder}/{number}.csv", "w", newline="") as file:
            csv.writer(file).writerows(part[::-1] if number % 2 else part)

    run = subprocess.run([os.environ["PROGRAM"], folder, "-p", "profile"],
                         capture_output=True, text=True, timeout=seconds)
    assert run.returncode == exit_code, (folder, run.returncode, run.stderr[-500:])
    history = list(csv.DictReader(run.stdout.splitlines()))
    stitched = [[row["date"], row["amount"], row["balance"]] for row in history]
    assert stitched == rows if has_one_order else sorted(stitched) == sorted(rows), folder


def card(rows_per_day):
    """A year in which one row in twenty is backdated."""
    rows = ledger(360 * rows_per_day, rows_per_day, any_cents, datetime.date(2026, 1, 1), balance=10**7)
    return list(backdated(rows))


def negated(rows, column):
    return [row[:column] + [f"{0 - float(row[column]):.2f}"] + row[column + 1:] for row in rows]


def check_periods(folder, periods):
    """Compares each period with the whole history of a continuous folder."""
    def run(*options):
        result = subprocess.run([os.environ["PROGRAM"], folder, "-p", "profile", *options],
                                capture_output=True, text=True, timeout=120)
        return result, list(csv.DictReader(result.stdout.splitlines()))

    _, whole = run()
    for first, last in periods:
        result, written = run("--from", first, "--to", last)
        assert [{**row, "gap_before": ""} for row in written] == \
            [row for row in whole if first <= row["date"] <= last], (first, last)
        for previous, row in zip(written, written[1:]):
            missing = Decimal(row["balance"]) - Decimal(previous["balance"]) - Decimal(row["amount"])
            assert row["gap_before"] == (str(missing) if missing else ""), row

        gaps = sum(row["gap_before"] != "" for row in written)
        report = result.stderr.splitlines()
        assert sum(line.startswith("gap:") for line in report) == gaps, (first, last)
        assert report[-1].startswith(f"{len(written):,} of {len(whole):,} rows written; "), report[-1]
        assert result.returncode == min(gaps, 1), (first, last)


with open("profile", "w") as file:
    file.write("date = 1\namount = 2\nbalance = 3\n")

years = ledger(300_000, 100, often_refunded)
check("years", years, cut(years, size=15_000, step=10_000))

# With this many refunds, several orders add up where months meet. Exit code 0 says that ours does.
posted = list(backdated(years))
check("backdated-refunds", posted, cut_by_month(posted), has_one_order=False)

posted = list(backdated([date, "7.00", f"{at * 7}.00"] for at, (date, _, _) in enumerate(years)))
check("backdated-months", posted, cut_by_month(posted))
check_periods("backdated-months", [("2004-02-01", "2004-02-29"), ("2000-02-01", "2099-12-31")])

# Each payment is passed straight on, so every other row ends on a balance of zero.
rng, balance, posted = random.Random(1), 0, []
for at in range(30_000):
    amount = -balance if at % 2 else rng.randint(1, 1_000_000)
    balance += amount
    days = at // 500 - (rng.randint(1, 3) if rng.random() < 0.02 else 0)
    date = datetime.date(1999, 12, 11) + datetime.timedelta(days)
    posted.append([str(date), f"{amount}.00", f"{balance}.00"])
check("passed-on", posted, cut_by_month(posted), has_one_order=False, seconds=30)

busy_day = ledger(40_000, 40_000, often_refunded)
check("overlapping-pages", busy_day, cut(busy_day, size=1_100, step=1_000))
check("adjoining-pages", busy_day, cut(busy_day, size=1_000, step=1_000))

wrong_amounts = [[date, "0.01", f"{at * 7}.00"]
                 for at, (date, _, _) in enumerate(ledger(50_000, 1_000, often_refunded))]
check("all-gaps", wrong_amounts, cut(wrong_amounts, size=15_500, step=10_500), exit_code=1)

# With so few amounts, rows of other downloads would seem to fill most of the breaks. With
# the wrong signs, nothing says which way each day runs.
rng, balance, wrong_signs = random.Random(4), 0, []
for date, _, _ in ledger(50_000, 1_000, often_refunded):
    amount = rng.choice([-10, -5, 5, 10])
    balance += amount
    wrong_signs.append([date, f"{-amount}.00", f"{balance}.00"])
check("wrong-signs", wrong_signs, cut(wrong_signs, size=15_000, step=10_000),
      exit_code=1, has_one_order=False)

# The profile lacks `negate`, and the backdated rows make one block of the whole year.
for rows_per_day in 50, 100:
    posted = negated(card(rows_per_day), column=1)
    months = cut(posted, size=30 * rows_per_day, step=30 * rows_per_day)
    check(f"no-negate-{rows_per_day}", posted, months, exit_code=1, has_one_order=False, seconds=10)

# So it goes however the year is cut, whichever column has the wrong sign, and in however many files.
posted = card(100)
for days, step in (7, 7), (30, 30), (40, 30), (180, 180):
    for column in 1, 2:
        wrong = negated(posted, column)
        parts = cut(wrong, size=100 * days, step=100 * step)
        for name, again in ("once", []), ("twice", parts), ("with-a-quarter", [wrong[9_000:18_000]]):
            check(f"wrong-{days}-{column}-{name}", wrong, parts + again,
                  exit_code=1, has_one_order=False, seconds=10)

for every in 2, 12:
    months = cut(posted, size=3_000, step=3_000)
    parts = [negated(month, 1) if at % every == 1 else month for at, month in enumerate(months)]
    check(f"wrong-1-in-{every}", sum(parts, []), parts, exit_code=1, has_one_order=False, seconds=10)
