"""The yard's older module: how the stacks dry, and who their wood is reserved for.

Moisture is water as a percentage of the wood's wet weight, and volumes are in liters.
"""

import math
from collections import namedtuple
from datetime import timedelta

Weather = namedtuple("Weather", "temperature_c humidity_percent rain_mm")

# An ordinary day in inland Estonia, for each month from January.
NORMAL_WEATHER = [
    Weather(-4.0, 88, 1.5),
    Weather(-4.5, 85, 1.4),
    Weather(-0.5, 76, 1.2),
    Weather(6.0, 68, 1.2),
    Weather(11.5, 65, 1.7),
    Weather(15.5, 70, 2.8),
    Weather(18.0, 74, 2.2),
    Weather(16.5, 77, 2.6),
    Weather(12.0, 82, 1.8),
    Weather(6.0, 86, 2.2),
    Weather(1.0, 89, 1.8),
    Weather(-2.0, 89, 1.6),
]

FORECAST_DAYS = 366

# The share of its excess water that a stack loses in a dry day at 20 degrees and 50% humidity.
DRYING_RATE = {"birch": 0.055, "alder": 0.065}

# Rain on an open stack halves the day's drying at this many millimeters, and soaks into the wood.
RAIN_THAT_HALVES_DRYING = 6.0
SOAKING_PER_MM = 0.0005
SOAKED_MOISTURE = 45.0

# The yard's rule of thumb for how much stacked wood goes into a loose load.
STACKED_PER_TEN_LOOSE = 7

ONE_DAY = timedelta(days=1)


def drying_step(species, covered, weather):
    """Returns (kept, added), such that the day takes a moisture m to m * kept + added."""
    rain = 0.0 if covered else weather.rain_mm
    equilibrium = 4.0 + 0.15 * weather.humidity_percent
    warmth = max(weather.temperature_c + 10.0, 0.0) / 30.0
    dryness = (100.0 - weather.humidity_percent) / 50.0
    drying = DRYING_RATE[species] * warmth * dryness / (1.0 + rain / RAIN_THAT_HALVES_DRYING)
    soaking = SOAKING_PER_MM * rain / (1.0 + SOAKING_PER_MM * rain)
    return (
        (1.0 - drying) * (1.0 - soaking),
        drying * equilibrium * (1.0 - soaking) + soaking * SOAKED_MOISTURE,
    )


def reading(moisture):
    """Moisture in tenths of a percent, rounded up so that wood never reads drier than it is."""
    return math.ceil(moisture * 10.0)


class Stack:
    def __init__(self, species, liters, moisture):
        self.species = species
        self.unreserved = liters
        self.moisture = moisture
        self.covered = False


class Reservation:
    def __init__(self, stack, liters, limit, promised):
        self.stack = stack
        self.liters = liters
        self.limit = limit
        self.promised = promised
        self.delivered = None


class Yard:
    """The yard on the morning of `today`. Stacks are numbered from 0 as they're built."""

    def __init__(self, today):
        self.today = today
        self.stacks = []
        self.reservations = {}
        self._normal_steps = {}
        self._forecasts = {}

    def build(self, species, liters, moisture):
        self.stacks.append(Stack(species, liters, moisture))

    def cover(self, number):
        self.stacks[number].covered = True
        self._forecasts.clear()

    def advance(self, weather):
        """Puts every stack through today's weather, and moves on to tomorrow."""
        for stack in self.stacks:
            kept, added = drying_step(stack.species, stack.covered, weather)
            stack.moisture = stack.moisture * kept + added
        self.today += ONE_DAY
        self._normal_steps.clear()
        self._forecasts.clear()

    def forecast(self, number):
        """A stack's reading today, and on each day of the year ahead if the weather is normal."""
        if number in self._forecasts:
            return self._forecasts[number]
        stack = self.stacks[number]
        moisture = stack.moisture
        readings = [reading(moisture)]
        for kept, added in self._steps_ahead(stack.species, stack.covered):
            moisture = moisture * kept + added
            readings.append(reading(moisture))
        self._forecasts[number] = readings
        return readings

    def reserve(self, order, species, liters, loose, limit, wanted):
        """Books a whole order on the oldest stack that has room and will be dry enough.

        The limit is a reading. Returns the Reservation, or None if no stack will do. Neither the
        stack nor the promised date is ever looked at again.
        """
        if loose:
            liters = (liters * STACKED_PER_TEN_LOOSE + 9) // 10
        wait = max((wanted - self.today).days, 0)
        for number, stack in enumerate(self.stacks):
            if stack.species != species or stack.unreserved < liters:
                continue
            for ahead, moisture in enumerate(self.forecast(number)[wait:], wait):
                if moisture <= limit:
                    day = self.today + ONE_DAY * ahead
                    stack.unreserved -= liters
                    self.reservations[order] = Reservation(number, liters, limit, day)
                    return self.reservations[order]
        return None

    def cancel(self, order):
        """Frees an order's wood. Returns False if it has none, or if that has gone out."""
        reservation = self.reservations.get(order)
        if reservation is None or reservation.delivered is not None:
            return False
        self.stacks[reservation.stack].unreserved += reservation.liters
        del self.reservations[order]
        return True

    def deliver(self, pickups=()):
        """Sends out each order that is due, unless its stack is still wet. Returns those sent.

        An order in `pickups` counts as due, for today only.
        """
        sent = []
        for order, reservation in self.reservations.items():
            if reservation.delivered is not None:
                continue
            due = reservation.promised <= self.today or order in pickups
            if due and reading(self.stacks[reservation.stack].moisture) <= reservation.limit:
                reservation.delivered = self.today
                sent.append(order)
        return sent

    def _steps_ahead(self, species, covered):
        if (species, covered) not in self._normal_steps:
            days = (self.today + ONE_DAY * ahead for ahead in range(FORECAST_DAYS))
            self._normal_steps[species, covered] = [
                drying_step(species, covered, NORMAL_WEATHER[day.month - 1]) for day in days
            ]
        return self._normal_steps[species, covered]
