// Builds the input files for tests.
import time { Date }

pub const weather_header = "date,temperature_c,humidity_percent,rain_mm\n"
pub const stacks_header = "stack,species,built,stacked_liters,moisture_percent,covered\n"
pub const orders_header = "customer,placed,species,liters,measure,max_moisture_percent,wanted\n"

// The orders' header with these optional columns.
pub fn orders_header_with(columns: Str) -> Text { "{orders_header.trim_end()},{columns}\n" }

// These are the Python module's normal days, from April to September.
pub const april = "6,68,1.2"
pub const may = "11.5,65,1.7"
pub const june = "15.5,70,2.8"
pub const july = "18,74,2.2"
pub const august = "16.5,77,2.6"
pub const september = "12,82,1.8"

pub const wet = "13,90,9"

pub const first_of_april = Date { year: 2026, month: 4, day: 1 }

// A weather file that starts in April 2026, and has the same weather for each day of a month.
pub fn weather_by_month(months: [Str]) -> Text {
  var file = copy weather_header
  for at, weather in months {
    for day in 1..=31 {
      if Date.of(2026, 4 + at, day) is some(date) { file.add("{date},{weather}\n") }
    }
  }

  file
}
