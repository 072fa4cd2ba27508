#!/usr/bin/env python3
"""Replays a busy, oversold year with a wet summer, and checks the report's arithmetic.

By hand, it takes the numbers of stacks and orders as arguments.
"""
import os
import random
import re
import subprocess
import sys
from datetime import date, timedelta

stack_count, order_count = map(int, sys.argv[1:] or (100, 1000))
rng = random.Random(1)
TEMPERATURE = [-4, -4, 0, 6, 12, 15, 18, 16, 12, 6, 1, -2]
HUMIDITY = [88, 85, 76, 68, 65, 88, 88, 77, 82, 86, 89, 89]
RAIN = [3, 3, 2, 2, 3, 14, 14, 5, 4, 4, 4, 3]


def day(number):
    return date(2026, 1, 1) + timedelta(days=number)


with open("weather.csv", "w") as file:
    print("date,temperature_c,humidity_percent,rain_mm", file=file)
    for today in map(day, range(365)):
        month = today.month - 1
        print(today, TEMPERATURE[month], HUMIDITY[month], rng.randint(0, RAIN[month]), sep=",", file=file)

sizes = {}
with open("stacks.csv", "w") as file:
    print("stack,species,built,stacked_liters,moisture_percent,covered", file=file)
    for number in range(stack_count):
        name, built = f"S{number}", rng.randrange(150)
        sizes[name] = rng.randint(10_000, 30_000)
        covered = rng.choice(["", day(built + rng.randrange(150))])
        species = rng.choice(["birch", "alder"])
        print(name, species, day(built), sizes[name], rng.randint(38, 52), covered, sep=",", file=file)

with open("orders.csv", "w") as file:
    print("customer,placed,species,liters,measure,max_moisture_percent,wanted", file=file)
    for number in range(order_count):
        placed = rng.randrange(240)
        wanted = rng.choice(["", day(max(placed, rng.randrange(180, 320)))])
        wood = rng.choice(["birch", "alder"]), rng.randint(500, 5000), rng.choice(["loose", "stacked"])
        print(f"C{number}", day(placed), *wood, rng.choice([18, 20, 22, 25]), wanted, sep=",", file=file)

command = [os.environ["PROGRAM"], "weather.csv", "stacks.csv", "orders.csv"]
report = subprocess.run(command, check=True, stdout=subprocess.PIPE, text=True, timeout=600).stdout
print(report.splitlines()[0])

listed = re.findall(r"Ordered \S+ (\d+) l of (\w+) .*\n +old: .*\n +new: (.*)", report)
assert f": {len(listed)} of {order_count}\n" in report
assert sum("delivered" in new for _, _, new in listed) > order_count // 4
for liters, measure, new in listed:
    lots = [(name, int(share)) for name, share in re.findall(r"(S\d+) \((\d+) l\)", new)]
    owed = -(-2 * int(liters) // 3) if measure == "loose" else int(liters)
    assert new == "refused" or sum(share for _, share in lots) == owed, new
    for name, share in lots:
        sizes[name] -= share
for name, left in re.findall(r"(S\d+): (\d+) l", report):
    sizes[name] -= int(left)
assert min(sizes.values()) >= 0
