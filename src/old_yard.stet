// The older Python module, legacy/yard.py. The glue in old_yard.py answers this port.
import glue
import time
import ./wood { Liters, Moisture, Request, Species }

pub type Celsius = Decimal(1) where -60 <= it <= 60
pub type Humidity = Decimal(1) where 0 <= it <= 100
pub type Millimeters = Decimal(1) where it >= 0

// One day's averages, and its total rain.
pub data Weather { temperature_c: Celsius, humidity_percent: Humidity, rain_mm: Millimeters }

// Moisture in tenths of a percent. A flat list of these crosses from Python quickly.
pub type Reading = u16 where it <= 1000

pub data Reservation { stack: Size, liters: Liters, promised: time.Date }

pub foreign type OldYard

pub port Legacy {
  OldYard.open(today: time.Date) -> OldYard fails glue.LibraryError

  // Stacks are numbered from 0, in the order that they're built.
  OldYard.build(edit self, species: Species, liters: Liters, moisture: Moisture)
    fails glue.LibraryError

  OldYard.cover(edit self, stack: Size) fails glue.LibraryError

  // Puts every stack through today's weather, and moves on to tomorrow.
  OldYard.advance(edit self, weather: Weather) fails glue.LibraryError

  // A stack's moisture today, and on each day of the year ahead if the weather is normal.
  OldYard.forecast(edit self, stack: Size) -> List<Reading> fails glue.LibraryError

  // Books a whole order on one stack, where it stays until it goes out or is cancelled. This is
  // none if no stack will do.
  OldYard.reserve(edit self, order: Size, request: Request) -> Reservation? fails glue.LibraryError

  // Frees an order's wood. This is false if it has none, or if that has gone out.
  OldYard.cancel(edit self, order: Size) -> Bool fails glue.LibraryError

  // Sends out the orders that are due or in `pickups`, if they're dry, and returns their numbers.
  OldYard.deliver(edit self, pickups: [Size]) -> List<Size> fails glue.LibraryError
}
