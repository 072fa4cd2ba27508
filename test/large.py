#!/usr/bin/env python3
"""Replays a busy, oversold year with a wet summer, and checks every order, listed or not.

With --waiting, every order is willing to wait, and some are cancelled. With --pickups, half of the
customers come for their wood. By hand, it also takes the numbers of stacks and orders as arguments.
"""
import csv
import os
import random
import re
import subprocess
import sys
from datetime import date, timedelta

sys.dont_write_bytecode = True
sys.path.insert(0, os.path.join(os.path.dirname(os.path.abspath(__file__)), "..", "legacy"))
import yard

is_waiting = "--waiting" in sys.argv
has_pickups = "--pickups" in sys.argv
stack_count, order_count = map(int, sys.argv[1 + is_waiting + has_pickups :] or (100, 1000))
rng = random.Random(1)
TEMPERATURE = [-4, -4, 0, 6, 12, 15, 18, 16, 12, 6, 1, -2]
HUMIDITY = [88, 85, 76, 68, 65, 88, 88, 77, 82, 86, 89, 89]
RAIN = [3, 3, 2, 2, 3, 14, 14, 5, 4, 4, 4, 3]


def day(number):
    return date(2026, 1, 1) + timedelta(days=number)


with open("weather.csv", "w") as file:
    print("date,temperature_c,humidity_percent,rain_mm", file=file)
    for today in map(day, range(365)):
        month = today.month - 1
        print(today, TEMPERATURE[month], HUMIDITY[month], rng.randint(0, RAIN[month]), sep=",", file=file)

sizes = {}
with open("stacks.csv", "w") as file:
    print("stack,species,built,stacked_liters,moisture_percent,covered", file=file)
    for number in range(stack_count):
        name, built = f"S{number}", rng.randrange(150)
        sizes[name] = rng.randint(10_000, 30_000)
        covered = rng.choice(["", day(built + rng.randrange(150))])
        species = rng.choice(["birch", "alder"])
        print(name, species, day(built), sizes[name], rng.randint(38, 52), covered, sep=",", file=file)

with open("orders.csv", "w") as file:
    optional = ["wait_until", "cancelled"] if is_waiting else []
    optional += ["pickup"] if has_pickups else []
    print("customer,placed,species,liters,measure,max_moisture_percent,wanted", *optional, sep=",", file=file)
    for number in range(order_count):
        placed = rng.randrange(240)
        wanted = rng.choice(["", day(max(placed, rng.randrange(180, 320)))])
        wood = rng.choice(["birch", "alder"]), rng.randint(500, 5000), rng.choice(["loose", "stacked"])
        row = [f"C{number}", day(placed), *wood, rng.choice([18, 20, 22, 25]), wanted]
        if is_waiting:
            row.append(day(placed + rng.randint(1, 500)))
            row.append(day(rng.randint(placed + 1, 364)) if rng.random() < 0.1 else "")
        if has_pickups:
            row.append(day(rng.randint(placed + 1, 364)) if rng.random() < 0.5 else "")
        print(*row, sep=",", file=file)

command = [os.environ["PROGRAM"], "--journal", "weather.csv", "stacks.csv", "orders.csv"]
output = subprocess.run(command, check=True, stdout=subprocess.PIPE, text=True, timeout=600).stdout
journal, summary, *entries, unreserved = output.split("\n\n")
still_waiting = entries.pop() if is_waiting else ""
turned_away = entries.pop() if entries[-1].startswith("Pickups turned away:") else ""
print(summary)


def read_rows(name):
    with open(name) as file:
        return list(csv.DictReader(file))


def lots_of(booking):
    return {name: int(share) for name, share in re.findall(r"(S\d+) \((\d+) l\)", booking)}


def dates_of(booking):
    return "refused" if "waiting list" in booking else booking.split(", from ")[0]


# Each customer has one order, and the journal's last word on it is how it ended.
orders = {row["customer"]: row for row in read_rows("orders.csv")}
told = re.findall(r"^\S+ (C\d+), .*\n +old: (.*)\n +new: (.*)", journal, re.MULTILINE)
ended = {customer: (old, new) for customer, old, new in told}
assert ended.keys() == orders.keys()

# The report has just the customers who differ, oldest order first.
listed = [re.fullmatch(r"(C\d+)\n  Ordered .*\n +old: (.*)\n +new: (.*)", entry).groups() for entry in entries]
assert listed == [
    (customer, old, new)
    for customer, (old, new) in ended.items()
    if dates_of(old) != dates_of(new) or lots_of(old).keys() != lots_of(new).keys()
]
assert summary.endswith(f": {len(listed)} of {order_count}")
assert len(listed) < order_count and sum("delivered" in new for _, _, new in listed) > order_count // 4

# Nobody who would wait is refused, or leaves the list early. Those still on it are reported in turn.
waiting = [customer for customer, (_, new) in ended.items() if new.startswith("on the waiting list")]
assert re.findall(r"^  (C\d+), ", still_waiting, re.MULTILINE) == waiting
if is_waiting:
    for customer, (old, new) in ended.items():
        last, cancelled = orders[customer]["wait_until"], orders[customer]["cancelled"]
        leaves = min(last, cancelled or last)
        if not new.startswith("promised"):
            is_listed = leaves > str(day(364))
            assert new == (f"on the waiting list until {last}" if is_listed else f"left the waiting list {leaves}")

        # In either book, a cancelled order has gone out before that day or never does.
        for booking in old, new:
            if delivered := re.search(r"delivered ([\d-]+)", booking):
                assert not cancelled or delivered[1] < cancelled, booking
            elif booking.startswith("promised"):
                assert booking.partition(", cancelled ")[2] == cancelled, booking

    were_listed = {customer for customer, _, new in told if new.startswith("on the waiting list")}
    assert waiting and any("delivered" in ended[customer][1] for customer in were_listed)

# Each stack's reading on each day, from the drying model alone.
stacks = {row["stack"]: row for row in read_rows("stacks.csv")}
weather = read_rows("weather.csv")
readings = {}
for name, stack in stacks.items():
    moisture = float(stack["moisture_percent"])
    for row in weather:
        if row["date"] >= stack["built"]:
            readings[name, row["date"]] = yard.reading(moisture)
            is_covered = "" < stack["covered"] <= row["date"]
            sky = yard.Weather(*(float(row[field]) for field in yard.Weather._fields))
            kept, added = yard.drying_step(stack["species"], is_covered, sky)
            moisture = moisture * kept + added

# In either book, an order that holds wood on the day of its pickup goes out just if that's all dry.
# Nothing else goes out before its date, and nothing changes once it has gone.
history = {customer: [] for customer in orders}
for today, customer, *books in re.findall(r"^(\S+) (C\d+), .*\n +old: (.*)\n +new: (.*)", journal, re.MULTILINE):
    history[customer].append((today, books))
too_wet = set(), set()
for book in 0, 1:
    early = 0
    for customer, order in orders.items():
        pickup, limit = order.get("pickup", ""), 10 * int(order["max_moisture_percent"])
        on_pickup = ""
        for today, books in history[customer]:
            if today <= pickup:
                on_pickup = books[book]
            if dates := re.match(r"promised (\S+), delivered (\S+),", books[book]):
                assert dates[2] >= dates[1] or dates[2] == pickup, books
                assert books[book] == ended[customer][book], books
        if f"delivered {pickup}," in on_pickup or lots_of(on_pickup) and "delivered" not in on_pickup:
            is_dry = all(readings[name, pickup] <= limit for name in lots_of(on_pickup))
            assert ("delivered" in on_pickup) == is_dry, on_pickup
            early += is_dry and pickup < re.match(r"promised (\S+),", on_pickup)[1]
            if not is_dry:
                too_wet[book].add(customer)
    assert (early > 0 and len(too_wet[book]) > 0) == has_pickups

# Each pickup that found wet wood is listed once, in the order placed, and no other is.
WHERE = {(True, False): "the old book", (False, True): "the new book", (True, True): "both books"}
expected = []
for customer, order in sorted(orders.items(), key=lambda item: item[1]["placed"]):
    if where := WHERE.get((customer in too_wet[0], customer in too_wet[1])):
        line = "  {customer}, {liters} l of {measure} {species} at up to {max_moisture_percent}.0%: came {pickup}"
        expected.append(f"{line.format(**order)}, too wet in {where}")
lines = turned_away.splitlines()[1:]
assert lines == expected, f"{len(lines)} pickups are listed, and {len(expected)} were turned away"

# Each order is whole, and went out dry. Every liter is sold, promised or left to sell.
for customer, (_, new) in ended.items():
    order, lots = orders[customer], lots_of(new)
    owed = -(-2 * int(order["liters"]) // 3) if order["measure"] == "loose" else int(order["liters"])
    has_wood = new.startswith("promised") and "cancelled" not in new
    assert sum(lots.values()) == (owed if has_wood else 0), new
    for name, share in lots.items():
        sizes[name] -= share
        assert stacks[name]["species"] == order["species"], new
        for delivered in re.findall(r"delivered ([\d-]+)", new):
            assert readings[name, delivered] <= 10 * int(order["max_moisture_percent"]), new
for name, left in re.findall(r"(S\d+): (\d+) l", unreserved):
    sizes[name] -= int(left)
assert set(sizes.values()) == {0}
