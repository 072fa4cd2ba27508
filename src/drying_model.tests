// A second statement of the Python module's drying model, for tests. It shares nothing with
// legacy/yard.py, so a change to either one shows.
import time { Date }
import ./old_yard { Reading, Weather }
import ./wood { Moisture, Species }

data Sky { celsius: F64, humidity: F64, rain_mm: F64 }

const normal_celsius = [-4.0, -4.5, -0.5, 6.0, 11.5, 15.5, 18.0, 16.5, 12.0, 6.0, 1.0, -2.0]
const normal_humidity = [88.0, 85.0, 76.0, 68.0, 65.0, 70.0, 74.0, 77.0, 82.0, 86.0, 89.0, 89.0]
const normal_rain_mm = [1.5, 1.4, 1.2, 1.2, 1.7, 2.8, 2.2, 2.6, 1.8, 2.2, 1.8, 1.6]

pub type Pile { species: Species, percent: F64, pub is_covered: Bool = false }

pub fn Pile.new(species: Species, moisture: Moisture) -> Pile {
  Pile { species, percent: F64(moisture.units) / 10.0 }
}

pub fn Pile.reading(self) -> Reading {
  Reading((@percent * 10.0).ceil().to_int(0, 1000) else panic("moisture is a percentage"))
}

pub fn Pile.advance(edit self, weather: Weather) {
  @dry(Sky {
    celsius: F64(weather.temperature_c.units) / 10.0,
    humidity: F64(weather.humidity_percent.units) / 10.0,
    rain_mm: F64(weather.rain_mm.units) / 10.0,
  })
}

// The readings for today and the next 366 days, in normal weather.
pub fn Pile.forecast(self, today: Date) -> List<Reading> {
  var pile = copy self, readings: List<Reading> = [@reading()]
  for ahead in 0..366 {
    month = Date.from_day_number(today.day_number() + ahead).month - 1
    pile.dry(Sky {
      celsius: normal_celsius[month],
      humidity: normal_humidity[month],
      rain_mm: normal_rain_mm[month],
    })

    readings.push(pile.reading())
  }

  readings
}

// The wood moves toward what the air allows, and then the rain moves it toward 45%. The sums are
// grouped as Python's are, so that both round alike.
fn Pile.dry(edit self, sky: Sky) {
  rain = if @is_covered { 0.0 } else { sky.rain_mm }
  rate = if @species is :birch { 0.055 } else { 0.065 }
  warmth = if sky.celsius > -10.0 { (sky.celsius + 10.0) / 30.0 } else { 0.0 }
  dried = rate * warmth * ((100.0 - sky.humidity) / 50.0) / (1.0 + rain / 6.0)
  soaked = 0.0005 * rain / (1.0 + 0.0005 * rain)
  air_dry = 4.0 + 0.15 * sky.humidity
  @percent =
    @percent * ((1.0 - dried) * (1.0 - soaked)) + (dried * air_dry * (1.0 - soaked) + soaked * 45.0)
}
