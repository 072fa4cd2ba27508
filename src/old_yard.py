"""The Python side of old_yard.stet, which translates values for legacy/yard.py."""
from __future__ import annotations

from datetime import date
from decimal import Decimal

import yard
from stet import Measure, Request, Reservation, Species, Weather


class OldYard:
    def __init__(self, today: date):
        self.yard = yard.Yard(today)

    @staticmethod
    def open(today: date) -> OldYard:
        return OldYard(today)

    def build(self, species: Species, liters: int, moisture: Decimal) -> None:
        self.yard.build(species.name, liters, float(moisture))

    def cover(self, stack: int) -> None:
        self.yard.cover(stack)

    def advance(self, weather: Weather) -> None:
        self.yard.advance(
            yard.Weather(
                float(weather.temperature_c),
                float(weather.humidity_percent),
                float(weather.rain_mm),
            )
        )

    def forecast(self, stack: int) -> list[int]:
        return self.yard.forecast(stack)

    def reserve(self, order: int, request: Request) -> Reservation | None:
        booked = self.yard.reserve(
            order,
            request.species.name,
            request.volume.liters,
            request.volume.measure == Measure.loose,
            int(request.limit * 10),
            request.wanted,
        )
        if booked is None:
            return None
        return Reservation(booked.stack, booked.liters, booked.promised)

    def cancel(self, order: int) -> bool:
        return self.yard.cancel(order)

    def deliver(self, pickups: list[int]) -> list[int]:
        return self.yard.deliver(set(pickups))
