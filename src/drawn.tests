// Small seasons for generated tests, in which orders often compete for the same wood.
import time { Date }
import ./samples { april, first_of_april, june, may, wet }
import ./season { Season }
import ./wood { Measure, Species }

type Early = Int where 0 <= it <= 20
type Offset = Int where 0 <= it <= 60
type Soon = Int where 1 <= it <= 30
type Liters100 = Int where 1 <= it <= 30
type Percent = Int where 18 <= it <= 28

pub data SomeStack {
  species: Species,
  built: Early,
  size: Liters100,
  moisture: Percent,
  covered: Offset?,
}

pub data SomeOrder {
  species: Species,
  placed: Offset,
  size: Liters100,
  measure: Measure,
  limit: Percent,
  wait: Offset,
  wait_until: Soon?,
  cancelled: Soon?,
  pickup: Soon?,
}

// With no surprises, the weather is normal and no stack is covered, so every forecast comes true.
pub data SomeSeason {
  has_surprises: Bool,
  has_cancellations: Bool,
  has_pickups: Bool,
  is_wet: [Bool; 3],
  stacks: [SomeStack; 4],
  orders: [SomeOrder; 8],
}

fn after(days: Int) -> Date { Date.from_day_number(first_of_april.day_number() + days) }

pub fn SomeSeason.weather_file(self) -> Text {
  months = [april, may, june]
  samples.weather_by_month([0, 1, 2].map(at => if @has_surprises and @is_wet[at] {
    wet
  } else {
    months[at]
  }))
}

pub fn SomeSeason.stacks_file(self) -> Text {
  var file = copy samples.stacks_header
  for at, stack in @stacks {
    covered = if @has_surprises and stack.covered is some(days) {
      "{after(stack.built + days)}"
    } else {
      ""
    }

    wood = "{200 * stack.size},{stack.moisture}"
    file.add("S{at},{stack.species},{after(stack.built)},{wood},{covered}\n")
  }

  file
}

fn SomeOrder.date_cell(self, days_later: Int?) -> Text {
  if days_later is some(days) { "{after(@placed + days)}" } else { "" }
}

pub fn SomeSeason.orders_file(self) -> Text {
  var file = samples.orders_header_with("wait_until,cancelled,pickup")
  for order in @orders {
    wood = "{order.species},{100 * order.size},{order.measure},{order.limit}"
    cancelled = if @has_cancellations { order.cancelled } else { none }
    dates = [
      order.date_cell(order.wait),
      order.date_cell(order.wait_until),
      order.date_cell(cancelled),
      order.date_cell(if @has_pickups { order.pickup } else { none }),
    ]
    file.add("Mari,{after(order.placed)},{wood},{dates.join(",")}\n")
  }

  file
}

pub fn SomeSeason.read(self) -> Season {
  Season.read(@weather_file(), @stacks_file(), @orders_file())
}
