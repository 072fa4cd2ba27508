// Builds the inputs that several modules' tests share: the three files, requests and forecasts.
import time { Date }
import ./old_yard { Reading }
import ./outlook { Day, Drying, Outlook }
import ./wood { Liters, Moisture, Request, Volume }

pub const weather_header = "date,temperature_c,humidity_percent,rain_mm\n"
pub const stacks_header = "stack,species,built,stacked_liters,moisture_percent,covered\n"
pub const orders_header = "customer,placed,species,liters,measure,max_moisture_percent,wanted\n"

// The orders' header with these optional columns.
pub fn orders_header_with(columns: Str) -> Text { "{orders_header.trim_end()},{columns}\n" }

// These are the Python module's normal days, from April to September.
pub const april = "6,68,1.2"
pub const may = "11.5,65,1.7"
pub const june = "15.5,70,2.8"
pub const july = "18,74,2.2"
pub const august = "16.5,77,2.6"
pub const september = "12,82,1.8"

pub const wet = "13,90,9"

// One day of either can wet an open stack past an order's limit.
pub const downpour = "10,100,40"
pub const cloudburst = "12.0,100,40"

pub const dry_stack = "B1,birch,2026-06-01,9000,18,2026-06-01"

// Two green stacks, and two orders that the open one can fill unless the summer is wet.
pub const open_and_shed = "Open,birch,2026-04-01,5000,45,\nShed,birch,2026-04-01,5000,45,2026-05-01"
pub const mari_and_ulo = """
  Mari,2026-04-02,birch,3000,stacked,20,2026-08-15
  Ülo,2026-04-03,birch,1000,loose,30,2026-06-01
  """

pub const first_of_april = Date { year: 2026, month: 4, day: 1 }

// A weather file that starts in April 2026, and has the same weather for each day of a month.
pub fn weather_by_month(months: [Str]) -> Text {
  var file = copy weather_header
  for at, weather in months {
    for day in 1..=31 {
      if Date.of(2026, 4 + at, day) is some(date) { file.add("{date},{weather}\n") }
    }
  }

  file
}

// A weather file for up to nine days, from June 1, 2026.
pub fn weather_from_june(days: [Str]) -> Text {
  var file = copy weather_header
  for at, weather in days { file.add("2026-06-0{at + 1},{weather}\n") }
  file
}

// A request for stacked birch.
pub fn birch(liters: Liters, limit: Moisture = 20, wanted: time.DayNumber = 0) -> Request {
  Request {
    species: :birch,
    volume: Volume { liters, measure: :stacked },
    limit,
    wanted: Date.from_day_number(wanted),
  }
}

// A stack of birch for each list of readings.
pub fn birch_outlook(today: Day, readings: [List<Reading>]) -> Outlook {
  Outlook { today, stacks: readings.map(days => Drying { species: :birch, readings: days }) }
}
