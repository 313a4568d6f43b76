#!/usr/bin/env python3
"""Checks the limits that README.md gives for the figures' precision.

The tests in src/ compare floats with floats, so they can't tell how much both lose. This compares
the built program's saved figures with Chow and Lin's formulas, worked to 90 digits.
"""
import csv
import decimal
import itertools
import os
import random
import subprocess
import sys
from decimal import Decimal

decimal.getcontext().prec = 90


def transposed(a):
    return [list(column) for column in zip(*a)]


def times(a, b):
    return [[sum(x * y for x, y in zip(row, column)) for column in zip(*b)] for row in a]


def solve(a, b):
    """Returns a^-1 b, for a positive definite a."""
    rows = [left + right for left, right in zip(a, b)]
    for i in range(len(a)):
        rows[i] = [x / rows[i][i] for x in rows[i]]
        for k in range(len(a)):
            if k != i:
                rows[k] = [x - rows[k][i] * y for x, y in zip(rows[k], rows[i])]
    return [row[len(a):] for row in rows]


def independent_columns(a):
    """The positions of the columns with over 1/10,000 of their variation left to explain."""
    kept, basis = [], []
    for at, column in enumerate(transposed(a)):
        mean = sum(column) / len(column)
        variation = sum((x - mean) ** 2 for x in column)
        for direction in basis:
            [[weight]] = times([direction], transposed([column]))
            column = [x - weight * y for x, y in zip(column, direction)]
        length = sum(x * x for x in column).sqrt()
        if length > Decimal("1e-60") and length**2 > variation / 10_000:
            kept.append(at)
            basis.append([x / length for x in column])
    return kept


def chow_lin(totals, counts, rho):
    def by_quarter(a):
        return [[sum(column) for column in zip(*a[3 * q:3 * q + 3])] for q in range(len(totals))]

    months = range(len(counts))
    x = [[Decimal(n) for n in (1, *row)] for row in counts]
    kept = independent_columns(by_quarter(x))
    x = [[row[at] for at in kept] for row in x]
    y = [[Decimal(total)] for total in totals]
    powers = [rho**k if k else Decimal(1) for k in months]
    cross = transposed(by_quarter([[powers[abs(i - j)] for j in months] for i in months]))
    covariance, quarterly = by_quarter(cross), by_quarter(x)
    weighted = transposed(solve(covariance, quarterly))
    b = solve(times(weighted, quarterly), times(weighted, y))
    residuals = [[total - fitted] for [total], [fitted] in zip(y, times(quarterly, b))]
    spread = times(cross, solve(covariance, residuals))
    return [explained + rest for [explained], [rest] in zip(times(x, b), spread)]


def island(rng, quarters, largest_total, extra_nights):
    """Hotel nights are four times the arrivals, plus fewer than `extra_nights`."""
    counts, spending, drift = [], [], 0
    for _ in range(3 * quarters + 2):
        arrivals, calls = 5000 + rng.randrange(5000), rng.randrange(20)
        nights = 4 * arrivals + rng.randrange(extra_nights)
        drift = drift * 9 // 10 + rng.randrange(-100_000, 100_001)
        counts.append((arrivals, calls, nights))
        spending.append(1_000_000 + 300 * arrivals + 40_000 * calls + 120 * nights + drift)
    totals = [sum(spending[3 * q:3 * q + 3]) for q in range(quarters)]
    return [total * largest_total // max(totals) for total in totals], counts


def saved_figures(totals, counts, rho):
    with open("quarters.csv", "w") as file:
        print("quarter,spending", file=file)
        for at, total in enumerate(totals):
            print(f"{2000 + at // 4}-Q{at % 4 + 1},{total}", file=file)
    with open("months.csv", "w") as file:
        print("month,air_arrivals,cruise_calls,hotel_nights", file=file)
        for at, row in enumerate(counts):
            print(f"{2000 + at // 12}-{at % 12 + 1:02}", *row, sep=",", file=file)
    arguments = ["quarters.csv", "months.csv", "--rho", rho, "--save", "release.csv"]
    subprocess.run([os.environ["PROGRAM"], *arguments], check=True, stdout=subprocess.DEVNULL)
    with open("release.csv") as file:
        return [int(row["spending"]) for row in csv.DictReader(file)]


ordinary, barely_kept, left_out = (10**12, 10_000), (10**12, 300), (10**10, 3)
for (largest_total, extra_nights), quarters, rho, seed in itertools.product(
    [ordinary, barely_kept, left_out], [5, 6, 12, 40], ["0", "0.5", "0.9", "0.999"], range(5)
):
    totals, counts = island(random.Random(seed), quarters, largest_total, extra_nights)
    figures = saved_figures(totals, counts, rho)
    estimates = chow_lin(totals, counts, Decimal(rho))
    error = max(abs(figure - exact) for figure, exact in zip(figures, estimates, strict=True))
    if error > 1:
        sys.exit(f"{error:.2f} units off: {largest_total=}, {quarters=}, {rho=}, {seed=}")
