// Reads a season from its three CSV files, and refuses one that makes no sense. sheet.stet turns
// each file's text into rows.
import csv
import time { Date }
import unicode
import ./old_yard { Celsius, Humidity, Millimeters, Weather }
import ./sheet { Layout }
import ./wood { Liters, Measure, Moisture, Request, Species, Volume }

// Python's dates run from the year 1 to 9999, and the module looks a year ahead.
type YardDate = Date where 1 <= it.year <= 9997, "must be in the years 1 to 9997"
type Name = Text where not unicode.trim(it).is_empty(), "can't be blank"
type Amount = Liters where it > 0, "must be at least 1"

data WeatherRow {
  date: YardDate,
  temperature_c: Celsius,
  humidity_percent: Humidity,
  rain_mm: Millimeters,
}

pub data StackRow {
  stack: Name,
  species: Species,
  built: YardDate,
  stacked_liters: Amount,
  moisture_percent: Moisture,
  covered: YardDate?,
}

pub data OrderRow {
  customer: Name,
  placed: YardDate,
  species: Species,
  liters: Amount,
  measure: Measure,
  max_moisture_percent: Moisture,
  wanted: YardDate?,
  wait_until: YardDate?,
  cancelled: YardDate?,
  pickup: YardDate?,
}

WeatherRow is csv.Csv
StackRow is csv.Csv
OrderRow is csv.Csv

pub fn OrderRow.request(self) -> Request {
  // The replay's claims are worded with this, so they'd share a slip in it.
  claim result.species == @species and result.limit == @max_moisture_percent
  claim result.volume.liters == @liters and result.volume.measure == @measure
  claim result.wanted == if @wanted is some(date) { date } else { @placed }

  Request {
    species: @species,
    volume: Volume { liters: @liters, measure: @measure },
    limit: @max_moisture_percent,
    wanted: @wanted else @placed,
  }
}

// Every stack and order falls on a day that has weather. They're sorted by the day that they're
// built or placed, so a position in these lists is the stack's or the order's number in both books.
pub type Season {
  pub readonly first: Date,
  pub readonly last: Date,
  pub readonly weather: List<Weather>,
  pub readonly stacks: List<StackRow> = [],
  pub readonly orders: List<OrderRow> = [],
}
  claim @weather.size > 0 and @last.day_number() == @first.day_number() + @weather.size - 1
  claim every row in @stacks { @first <= row.built <= @last }
  claim every row in @stacks {
    if row.covered is some(covered) { row.built <= covered <= @last }
  }
  claim every row in @orders { has_valid_dates(row, @first, @last) }
  claim every later, row in @stacks {
    every earlier in @stacks[..later] { earlier.built <= row.built }
  }
  claim every later, row in @orders {
    every earlier in @orders[..later] { earlier.placed <= row.placed }
  }

spec fn has_valid_dates(row: OrderRow, first: Date, last: Date) -> Bool {
  first <= row.placed <= last
    and (if row.wait_until is some(wait_until) { row.placed < wait_until })
    and (if row.cancelled is some(cancelled) { row.placed < cancelled <= last })
    and if row.pickup is some(pickup) { row.placed < pickup <= last }
}

// The orders refuse an unknown column, since nothing else would show that an optional one is
// misspelled.
pub table Input | layout: Layout {
  weather       | Layout { optional: [], unknown: :ignored }
  stacks        | Layout { optional: [], unknown: :ignored }
  orders        | Layout { optional: ["wait_until", "cancelled", "pickup"], unknown: :refused }
}

pub data BadInput { input: Input, message: Text }

pub fn Season.read(weather: Str, stacks: Str, orders: Str) -> Season {
  var season = read_weather(weather)
  season.stacks = season.read_stacks(stacks).sorted_by(row => row.built)
  season.orders = season.read_orders(orders).sorted_by(row => row.placed)
  season
}

fn read_weather(text: Str) -> Season {
  rows = read_rows<WeatherRow>(:weather, text)
  (_, first) = rows.first() else fail BadInput { input: :weather, message: "there are no days" }
  var weather = List<Weather>(), last = first.date
  for at, (line, row) in rows {
    if time.days_between(first.date, row.date) != at {
      fail bad_line(:weather, line, "expected the day after {last}, but found {row.date}")
    }

    WeatherRow { date, temperature_c, humidity_percent, rain_mm } = row
    weather.push(Weather { temperature_c, humidity_percent, rain_mm })
    last = date
  }

  Season { first: first.date, last, weather }
}

fn Season.read_stacks(self, text: Str) -> List<StackRow> {
  var stacks = List<StackRow>(), names = Set<Text>()
  for (line, row) in read_rows<StackRow>(:stacks, text) {
    if not names.add(unicode.name_key(row.stack)) {
      fail bad_line(:stacks, line, "there's already a stack named {row.stack}")
    }

    @check_has_weather(:stacks, line, row.built)
    if row.covered is some(covered) {
      if covered < row.built {
        fail bad_line(:stacks, line, "it's covered before it's built")
      }

      @check_has_weather(:stacks, line, covered)
    }

    stacks.push(row)
  }

  stacks
}

fn Season.read_orders(self, text: Str) -> List<OrderRow> {
  claim if succeeds {
    every row in result { has_valid_dates(row, @first, @last) }
  }

  var orders = List<OrderRow>()
  for (line, row) in read_rows<OrderRow>(:orders, text) {
    @check_has_weather(:orders, line, row.placed)
    if row.wanted is some(wanted) and wanted < row.placed {
      fail bad_line(:orders, line, "it's wanted before it's placed")
    }

    check_later(line, "wait_until", row.wait_until, row.placed)
    @check_later_in_season(line, "cancelled", row.cancelled, row.placed)
    @check_later_in_season(line, "pickup", row.pickup, row.placed)
    orders.push(row)
  }

  orders
}

fn check_later(line: Int, column: Str, cell: Date?, placed: Date) {
  if cell is some(date) and date <= placed {
    fail bad_line(:orders, line, "{column}: must be later than placed")
  }
}

fn Season.check_later_in_season(self, line: Int, column: Str, cell: Date?, placed: Date) {
  check_later(line, column, cell, placed)
  if cell is some(date) and date > @last {
    fail bad_line(:orders, line, "{column}: {@outside_weather(date)}")
  }
}

fn Season.check_has_weather(self, input: Input, line: Int, date: Date) {
  if date < @first or date > @last { fail bad_line(input, line, @outside_weather(date)) }
}

fn Season.outside_weather(self, date: Date) -> Text {
  "{date} is outside the weather's days, {@first} to {@last}"
}

fn read_rows<T: csv.Csv + Owned>(input: Input, text: Str) -> List<(Int, T)> {
  sheet.read<T>(text, input.layout) catch bad { fail bad_line(input, bad.line, bad.message) }
}

fn bad_line(input: Input, line: Int, message: Str) -> BadInput {
  BadInput { input, message: "line {line}: {message}" }
}
