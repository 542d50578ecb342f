#!/usr/bin/env python3
"""Runs the built program on large folders, and compares the history with the ledger."""
import csv
import datetime
import os
import random
import subprocess


def ledger(size, rows_per_day):
    rng, balance, rows = random.Random(1), 0, []
    for at in range(size):
        amount = rng.choice([-450, -450, 450, rng.randint(-90000, 90000)])
        balance += amount
        date = datetime.date(2000, 1, 1) + datetime.timedelta(at // rows_per_day)
        rows.append([str(date), f"{amount / 100:.2f}", f"{balance / 100:.2f}"])
    return rows


def check(folder, rows, size, step, exit_code=0):
    """Cuts `rows` into downloads with shuffled names, of which half run newest first."""
    os.mkdir(folder)
    starts = list(range(0, len(rows), step))
    random.Random(2).shuffle(starts)
    for number, start in enumerate(starts):
        part = rows[start:start + size]
        with open(f"{folder}/{number}.csv", "w", newline="") as file:
            csv.writer(file).writerows(part[::-1] if number % 2 else part)

    run = subprocess.run([os.environ["PROGRAM"], folder, "-p", "profile"],
                         capture_output=True, text=True, timeout=120)
    assert run.returncode == exit_code, (folder, run.returncode, run.stderr[-500:])
    history = list(csv.DictReader(run.stdout.splitlines()))
    assert [[row["date"], row["amount"], row["balance"]] for row in history] == rows, folder


with open("profile", "w") as file:
    file.write("date = 1\namount = 2\nbalance = 3\n")

check("years", ledger(300_000, 100), size=15_000, step=10_000)

busy_day = ledger(40_000, 40_000)
check("overlapping-pages", busy_day, size=1_100, step=1_000)
check("adjoining-pages", busy_day, size=1_000, step=1_000)

wrong_amounts = [[date, "0.01", f"{at * 7}.00"] for at, (date, _, _) in enumerate(ledger(50_000, 1_000))]
check("all-gaps", wrong_amounts, size=15_500, step=10_500, exit_code=1)
