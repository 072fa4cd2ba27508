#!/usr/bin/env python3
"""Replays a busy, oversold year with a wet summer, and checks every order, listed or not."""
import argparse
import csv
import os
import random
import re
import subprocess
import sys
from collections import namedtuple
from datetime import date, timedelta

sys.dont_write_bytecode = True
sys.path.insert(0, os.path.join(os.path.dirname(os.path.abspath(__file__)), "..", "legacy"))
import yard

TEMPERATURE = [-4, -4, 0, 6, 12, 15, 18, 16, 12, 6, 1, -2]
HUMIDITY = [88, 85, 76, 68, 65, 88, 88, 77, 82, 86, 89, 89]
RAIN = [3, 3, 2, 2, 3, 14, 14, 5, 4, 4, 4, 3]

# Where an order stood with each book, in the program's words, from this date on.
Entry = namedtuple("Entry", "date old new")

# The sections of the output. `history` has each customer's journal entries, in the order placed.
Output = namedtuple("Output", "history summary differences turned_away still_waiting unreserved")


def main():
    options = read_options()
    rng = random.Random(1)
    weather = draw_weather(rng)
    stacks = draw_stacks(rng, options.stacks)
    orders = draw_orders(rng, options)
    output = parse_output(replay(weather, stacks.values(), orders.values()), options.waiting)
    print(output.summary)

    # Each customer has one order, and the journal's last word on it is how it ended.
    ended = {customer: entries[-1] for customer, entries in output.history.items()}
    assert ended.keys() == orders.keys()

    check_differences(output, ended)
    check_still_waiting(output.still_waiting, ended)
    if options.waiting:
        check_waits(orders, output.history, ended)
        check_cancellations(orders, ended)

    readings = model_readings(weather, stacks)
    wet_in_old = check_pickups("old", orders, output.history, readings, options.pickups)
    wet_in_new = check_pickups("new", orders, output.history, readings, options.pickups)
    check_turned_away(output.turned_away, orders, wet_in_old, wet_in_new)
    check_whole_and_dry(stacks, orders, ended, readings)
    check_stock(output.unreserved, stacks, ended)


def read_options():
    parser = argparse.ArgumentParser(description=__doc__)
    parser.add_argument("--waiting", action="store_true", help="every order will wait, and some are cancelled")
    parser.add_argument("--pickups", action="store_true", help="half of the customers come for their wood")
    parser.add_argument("stacks", type=int, nargs="?", default=100)
    parser.add_argument("orders", type=int, nargs="?", default=1000)
    return parser.parse_args()


# Drawing a year. Each row is a dict by column, and stacks and orders are kept under their names.


def day(number):
    return str(date(2026, 1, 1) + timedelta(days=number))


def draw_weather(rng):
    rows = []
    for today in map(day, range(365)):
        month = date.fromisoformat(today).month - 1
        rows.append({
            "date": today,
            "temperature_c": TEMPERATURE[month],
            "humidity_percent": HUMIDITY[month],
            "rain_mm": rng.randint(0, RAIN[month]),
        })
    return rows


def draw_stacks(rng, count):
    stacks = {}
    for name in (f"S{number}" for number in range(count)):
        built = rng.randrange(150)
        liters = rng.randint(10_000, 30_000)
        covered = rng.choice(["", day(built + rng.randrange(150))])
        stacks[name] = {
            "stack": name,
            "species": rng.choice(["birch", "alder"]),
            "built": day(built),
            "stacked_liters": liters,
            "moisture_percent": rng.randint(38, 52),
            "covered": covered,
        }
    return stacks


def draw_orders(rng, options):
    orders = {}
    for customer in (f"C{number}" for number in range(options.orders)):
        placed = rng.randrange(240)
        wanted = rng.choice(["", day(max(placed, rng.randrange(180, 320)))])
        order = {
            "customer": customer,
            "placed": day(placed),
            "species": rng.choice(["birch", "alder"]),
            "liters": rng.randint(500, 5000),
            "measure": rng.choice(["loose", "stacked"]),
            "max_moisture_percent": rng.choice([18, 20, 22, 25]),
            "wanted": wanted,
        }
        if options.waiting:
            order["wait_until"] = day(placed + rng.randint(1, 500))
            order["cancelled"] = day(rng.randint(placed + 1, 364)) if rng.random() < 0.1 else ""
        if options.pickups:
            order["pickup"] = day(rng.randint(placed + 1, 364)) if rng.random() < 0.5 else ""
        orders[customer] = order
    return orders


# Running the program, and reading what it prints.


def replay(weather, stacks, orders):
    files = {"weather.csv": list(weather), "stacks.csv": list(stacks), "orders.csv": list(orders)}
    for name, rows in files.items():
        with open(name, "w") as file:
            writer = csv.DictWriter(file, rows[0].keys(), lineterminator="\n")
            writer.writeheader()
            writer.writerows(rows)
    command = [os.environ["PROGRAM"], "--journal", *files]
    return subprocess.run(command, check=True, stdout=subprocess.PIPE, text=True, timeout=600).stdout


def parse_output(text, has_waiting_list):
    journal, summary, *entries, unreserved = text.split("\n\n")
    still_waiting = entries.pop() if has_waiting_list else ""
    turned_away = entries.pop() if entries[-1].startswith("Pickups turned away:") else ""
    differences = [
        re.fullmatch(r"(C\d+)\n  Ordered .*\n +old: (.*)\n +new: (.*)", entry).groups() for entry in entries
    ]
    history = {}
    for today, customer, old, new in re.findall(r"^(\S+) (C\d+), .*\n +old: (.*)\n +new: (.*)", journal, re.MULTILINE):
        history.setdefault(customer, []).append(Entry(today, old, new))
    return Output(history, summary, differences, turned_away, still_waiting, unreserved)


def lots_of(booking):
    return {name: int(share) for name, share in re.findall(r"(S\d+) \((\d+) l\)", booking)}


def dates_of(booking):
    return "refused" if "waiting list" in booking else booking.split(", from ")[0]


def is_listed(entry):
    return entry.new.startswith("on the waiting list")


# The checks.


def check_differences(output, ended):
    """The report has just the customers who differ, oldest order first."""
    listed = output.differences
    assert listed == [
        (customer, old, new)
        for customer, (_, old, new) in ended.items()
        if dates_of(old) != dates_of(new) or lots_of(old).keys() != lots_of(new).keys()
    ]
    assert output.summary.endswith(f": {len(listed)} of {len(ended)}")
    assert len(listed) < len(ended) and sum("delivered" in new for _, _, new in listed) > len(ended) // 4


def check_still_waiting(section, ended):
    """Those who end the season on the waiting list are reported in turn."""
    waiting = [customer for customer, entry in ended.items() if is_listed(entry)]
    assert re.findall(r"^  (C\d+), ", section, re.MULTILINE) == waiting


def check_waits(orders, history, ended):
    """Nobody who would wait is refused, or leaves the list early."""
    for customer, (_, _, new) in ended.items():
        last, cancelled = orders[customer]["wait_until"], orders[customer]["cancelled"]
        leaves = min(last, cancelled or last)
        if not new.startswith("promised"):
            stays = leaves > day(364)
            assert new == (f"on the waiting list until {last}" if stays else f"left the waiting list {leaves}")

    # The year has to try both ends of a wait.
    were_listed = [customer for customer, entries in history.items() if any(map(is_listed, entries))]
    assert any(map(is_listed, ended.values()))
    assert any("delivered" in ended[customer].new for customer in were_listed)


def check_cancellations(orders, ended):
    """In either book, a cancelled order has gone out before that day or never does."""
    for customer, (_, old, new) in ended.items():
        cancelled = orders[customer]["cancelled"]
        for booking in old, new:
            if delivered := re.search(r"delivered ([\d-]+)", booking):
                assert not cancelled or delivered[1] < cancelled, booking
            elif booking.startswith("promised"):
                assert booking.partition(", cancelled ")[2] == cancelled, booking


def model_readings(weather, stacks):
    """Each stack's reading on each day, from the drying model alone."""
    readings = {}
    for name, stack in stacks.items():
        moisture = float(stack["moisture_percent"])
        for row in weather:
            if row["date"] >= stack["built"]:
                readings[name, row["date"]] = yard.reading(moisture)
                is_covered = "" < stack["covered"] <= row["date"]
                sky = yard.Weather(*(float(row[field]) for field in yard.Weather._fields))
                kept, added = yard.drying_step(stack["species"], is_covered, sky)
                moisture = moisture * kept + added
    return readings


def check_pickups(book, orders, history, readings, has_pickups):
    """An order that holds wood on the day of its pickup goes out just if that's all dry.

    Nothing else goes out before its date, and nothing changes once it has gone. Returns the
    customers whose wood was too wet in this book, which is "old" or "new".
    """
    too_wet, early = set(), 0
    for customer, order in orders.items():
        pickup, limit = order.get("pickup", ""), 10 * order["max_moisture_percent"]
        on_pickup = ""
        for entry in history[customer]:
            booking = getattr(entry, book)
            if entry.date <= pickup:
                on_pickup = booking
            if dates := re.match(r"promised (\S+), delivered (\S+),", booking):
                assert dates[2] >= dates[1] or dates[2] == pickup, entry
                assert booking == getattr(history[customer][-1], book), entry
        if f"delivered {pickup}," in on_pickup or lots_of(on_pickup) and "delivered" not in on_pickup:
            is_dry = all(readings[name, pickup] <= limit for name in lots_of(on_pickup))
            assert ("delivered" in on_pickup) == is_dry, on_pickup
            if not is_dry:
                too_wet.add(customer)
            elif pickup < re.match(r"promised (\S+),", on_pickup)[1]:
                early += 1
    assert (early > 0 and len(too_wet) > 0) == has_pickups
    return too_wet


def check_turned_away(section, orders, wet_in_old, wet_in_new):
    """Each pickup that found wet wood is listed once, in the order placed, and no other is."""
    words = {(True, False): "the old book", (False, True): "the new book", (True, True): "both books"}
    expected = []
    for customer, order in sorted(orders.items(), key=lambda item: item[1]["placed"]):
        if where := words.get((customer in wet_in_old, customer in wet_in_new)):
            line = "  {customer}, {liters} l of {measure} {species} at up to {max_moisture_percent}.0%: came {pickup}"
            expected.append(f"{line.format(**order)}, too wet in {where}")
    lines = section.splitlines()[1:]
    assert lines == expected, f"{len(lines)} pickups are listed, and {len(expected)} were turned away"


def check_whole_and_dry(stacks, orders, ended, readings):
    """In the new book, each order is whole and of its species, and went out dry."""
    for customer, (_, _, new) in ended.items():
        order, lots = orders[customer], lots_of(new)
        owed = -(-2 * order["liters"] // 3) if order["measure"] == "loose" else order["liters"]
        has_wood = new.startswith("promised") and "cancelled" not in new
        assert sum(lots.values()) == (owed if has_wood else 0), new
        for name in lots:
            assert stacks[name]["species"] == order["species"], new
            for delivered in re.findall(r"delivered ([\d-]+)", new):
                assert readings[name, delivered] <= 10 * order["max_moisture_percent"], new


def check_stock(section, stacks, ended):
    """Every liter is sold, promised or left to sell."""
    left = {name: stack["stacked_liters"] for name, stack in stacks.items()}
    for entry in ended.values():
        for name, share in lots_of(entry.new).items():
            left[name] -= share
    for name, liters in re.findall(r"(S\d+): (\d+) l", section):
        left[name] -= int(liters)
    assert set(left.values()) == {0}


if __name__ == "__main__":
    main()
