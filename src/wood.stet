// What the yard sells, and how it's measured.
import time

pub type Species = birch | alder

// Water as a percentage of the wood's wet weight.
pub type Moisture = Decimal(1) where 0 <= it <= 100

pub type Liters = Size

// Wood that's tipped in a heap takes half as much room again as the same wood in a stack.
pub type Measure = stacked | loose

pub data Volume { liters: Liters, measure: Measure }

// What a customer asks for. The wood isn't delivered before the wanted date.
pub data Request { species: Species, volume: Volume, limit: Moisture, wanted: time.Date }

// The stacked liters that it takes to fill an order for this volume.
pub fn Volume.stacked_liters(self) -> Liters {
  claim if @measure is :stacked { result == @liters }

  // A loose load is never short, and a liter less would make it so.
  claim if @measure is :loose { 3 * result >= 2 * @liters > 3 * (result - 1) }

  match @measure {
    :stacked => @liters
    :loose => (2 * @liters).ceil_div(3)
  }
}

// The largest loose load that this much stacked wood fills.
pub fn loose_liters(stacked: Liters) -> Int {
  claim 2 * result <= 3 * stacked < 2 * (result + 1)

  3 * stacked / 2
}

test "a loose order is rounded up, and loose stock is rounded down" {
  expect Volume { liters: 3000, measure: :loose }.stacked_liters() == 2000
  expect Volume { liters: 1000, measure: :loose }.stacked_liters() == 667
  expect Volume { liters: 1000, measure: :stacked }.stacked_liters() == 1000
  expect loose_liters(667) == 1000
}

test "an order for all of a stack's loose volume fits in that stack" (stacked: u32) {
  expect Volume { liters: loose_liters(stacked), measure: :loose }.stacked_liters() <= stacked
}
