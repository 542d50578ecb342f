#!/usr/bin/env python3
"""Runs --settle on a year of daily downloads, each made before its last day had settled."""
import csv
import datetime
import os
import random
import subprocess

DAYS = 365
DATES = {day: str(datetime.date(2026, 1, 1) + datetime.timedelta(day)) for day in range(-3, DAYS)}


def year(rows_per_day, is_swept=False, share_backdated=0):
    """Returns each day's (day, cents) pairs, in the order of posting."""
    rng, days = random.Random(1), []
    for day in range(DAYS):
        amounts = [rng.randint(1, 9_000_000) * rng.choice([-1, 1]) for _ in range(rows_per_day)]
        if is_swept:
            amounts[-1] = -sum(amounts[:-1])
        days.append([(day - (rng.randint(1, 3) if at and rng.random() < share_backdated else 0), amount)
                     for at, amount in enumerate(amounts)])
    return days


def unsettled(rng, day, events):
    """One amount will change, a hold will be dropped, or the rows will be reordered."""
    at, kind = rng.randrange(len(events)), rng.randrange(3)
    if kind == 0:
        return events[:at] + [(day, events[at][1] - 7)] + events[at + 1:]
    return events[:at] + [(day, -5003)] + events[at:] if kind == 1 else events[::-1]


def with_balances(events, balance):
    for day, amount in events:
        balance += amount
        yield [DATES[day], f"{amount / 100:.2f}", f"{balance / 100:.2f}"]


def run(folder, days, span, has_holds, options):
    """Returns the processor time that it took to give back the ledger."""
    os.mkdir(folder)
    rng, openings, rows_read = random.Random(2), [0], 0
    for day, events in enumerate(days):
        openings.append(openings[-1] + sum(amount for _, amount in events))
        start = max(day + 1 - span, 0)
        last = unsettled(rng, day, events) if has_holds and day < DAYS - 1 else events
        rows = list(with_balances(sum(days[start:day], []) + last, openings[start]))
        rows_read += len(rows)
        with open(f"{folder}/{day}.csv", "w", newline="") as file:
            csv.writer(file).writerows(rows)

    before = os.times().children_user
    result = subprocess.run([os.environ["PROGRAM"], folder, "-p", "profile", *options],
                            capture_output=True, text=True, timeout=120)
    seconds = os.times().children_user - before
    assert result.returncode == 0, (folder, result.returncode, result.stderr[-500:])
    history = list(csv.DictReader(result.stdout.splitlines()))
    stitched = [[row["date"], row["amount"], row["balance"]] for row in history]
    assert stitched == list(with_balances(sum(days, []), 0)), folder

    sources = [place for row in history for place in row["sources"].split()]
    replaced = [line.split()[1] for line in result.stderr.splitlines() if line.startswith("replaced:")]
    assert len(set(sources + replaced)) == len(sources + replaced) == rows_read, folder
    return seconds


def check(name, days, span):
    usual = run(f"{name}-settled", days, span, has_holds=False, options=[])
    with_option = run(name, days, span, has_holds=True, options=["--settle", "31"])

    # It's up to twice as long on a quiet machine. Stitching every two downloads takes 25 times.
    assert with_option < 4 * usual + 1, (name, usual, with_option)


with open("profile", "w") as file:
    file.write("date = 1\namount = 2\nbalance = 3\n")

check("last-30-days", year(20), span=30)
check("year-to-date", year(5), span=DAYS)
check("swept", year(20, is_swept=True), span=30)

# As it's read, this folder takes minutes to refuse.
check("busy-and-backdated", year(100, share_backdated=0.05), span=2)
