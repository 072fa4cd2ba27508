# Firewood Ready by Autumn

A command for a yard that sells birch and alder before it's dry. It replays a season through the
yard's older Python module and through a new order book, and lists the customers whose delivery
dates or stacks differ. Both use the module's drying model. An order that both delay alike doesn't
differ, so only the journal shows that delay.

| | The old module, legacy/yard.py | The new book, src/book.stet |
|-|-|-|
| Promises | the oldest stack with room for the whole order | the earliest day, from as many stacks as it takes |
| Ten loose liters | seven stacked | six and two thirds |
| After a wet month | waits for that stack | moves orders to drier stacks, or gives a new date |
| An order that doesn't fit | is refused | goes on the waiting list, if it's willing to wait |

In neither does a first promise get earlier, even if drier wood arrives.

## Running it
Building needs Python 3.11 or later and a C compiler. Keep tmp/main.foreign beside the program.

    stet build
    tmp/main sample/weather.csv sample/stacks.csv sample/orders.csv
    tmp/main --journal sample/weather.csv sample/stacks.csv sample/orders.csv

The first run prints [sample/report.txt](sample/report.txt), which has entries like this one, and
ends with the wood that the new book has left to sell. The liters after a stack's name are stacked.

    Mari Tamm
      Ordered 2026-04-03, 6000 l of loose birch at up to 20.0%: dates and stacks differ
        old: promised 2026-08-01, delivered 2026-08-12, from B1 (4200 l)
        new: promised 2026-08-01, delivered 2026-08-01, from B2 (4000 l)

`--journal` first shows each day's events: stacks built and covered, and orders listed, promised,
moved, cancelled and delivered. The exit code is 0 whether or not anything differs, 2 for bad input,
1 if the Python module fails, and 3 if the output can't be written.

The three files are CSV with these columns. Dates are written as 2026-04-01, liters are whole, and
other numbers have at most one decimal place.

| File | Columns |
|-|-|
| Weather, a row for each day in turn | `date`, `temperature_c` (-60 to 60), `humidity_percent`, `rain_mm` |
| Stacks | `stack` (its name), `species` (birch or alder), `built`, `stacked_liters`, `moisture_percent`, `covered` (a date, or empty) |
| Orders | `customer`, `placed`, `species`, `liters`, `measure` (loose or stacked), `max_moisture_percent`, `wanted` (the earliest date, or empty), and optionally `wait_until`, `cancelled` and `pickup` (each a date, or empty) |

`wait_until`, `cancelled` and `pickup` must be later than `placed`, and the last two within the weather's
days. [NOTES.md](NOTES.md) has the finer rules.

Spell the columns' names just as above. In the orders, any other column with anything but spaces in it
is bad input, even one with no name. To keep a column of your own there, begin its name with `#`, as in
`#phone`, and it's ignored. Extra columns in the weather and the stacks are always ignored.

Spaces around a cell are ignored, whether or not it's quoted. Below the header, a row that has only
commas and spaces is skipped, though it counts in the line numbers of messages.

## Waiting and cancelling
An order with `wait_until` that the new book can't promise goes on the waiting list, holding no wood.
It's tried again each day, up to and including that date. The list is tried in the order placed, after
the open orders are reviewed and before that day's new ones. Anyone who's still on it when the season
ends is named in the report, just before the wood left to sell.

On an order's `cancelled` date, each book frees the wood that it holds for the order, and can use it
that same day. A listed order leaves the list. Nothing changes in a book that has already delivered or
refused the order. The report and the journal tell of these as:

    on the waiting list until 2026-06-30
    left the waiting list 2026-06-03
    promised 2026-09-01, cancelled 2026-06-04

## Picking up early
On an order's `pickup` date, each book sends out the wood that it holds for the order, along with that
day's other deliveries. The date first promised stays as it was, and the pickup reads like any delivery:

    promised 2026-09-01, delivered 2026-07-14, from B1 (4000 l)

**Wood that's too wet isn't released, even for a pickup.** If any of the order's wood is above its limit
that day, that book keeps the whole order open. Nothing changes in a book that holds no wood for the
order, and a pickup isn't kept for a later day.

Each order that a book still holds wood for at the end of its pickup day is listed, in the order placed,
whatever becomes of it later. The list comes after the orders that differ and before the waiting list,
and is left out if it's empty. A line may also end `in the old book` or `in the new book`.

    Pickups turned away:
      Mari, 2000 l of stacked birch at up to 20.0%: came 2026-06-04, too wet in both books

## How far to trust the drying model
Every moisture and date comes from the old module's model, so check the wood before it goes out.
- **Its drying rates aren't measured.** Real stacks may dry faster or slower.
- **Its rain dries very green wood.** Rain pulls an open stack toward 45% moisture, even from above. So
  in wet weather, a stack that's wetter than that can read drier in the open than under a roof.

## What's proved
These hold for the new book, whatever moisture Python reports. Three steps around them are only tested:
reading the files, printing the result, and giving the book a forecast for every stack under that
stack's own species.
- No stack is promised for more liters than it has left. When the season ends, each liter of a stack
  is in one customer's order or is left to sell.
- Wood is released only if it's the order's species, and the moisture that Python gave for that stack
  on that day meets the order's limit. That goes for a pickup too.
- Placing an order, or promising one from the waiting list, changes nobody else's date or stacks.
- Unless it's cancelled, a promised order always has all of its wood set aside, and is released whole
  and only once. A release takes nothing else from any stack, whether it's a delivery or a pickup.
- Every order is tried on the day that it's placed, and later only while it's willing to wait. The date
  that the book then gives it is the one recorded as promised.
- No order goes out before that date, or before it's wanted, except on its own `pickup` date.
- An order that's still expected when the season ends is expected after its last day.
- On its `pickup` date, an open order goes out if all the wood that it holds by then is of its species
  and dry enough. Otherwise the pickup leaves it as it was.
- A first promise is for the earliest day on which the order is wanted and enough free wood is forecast
  to suit it. A try fails only if there's no such day.
- No order gets its first promise while one placed before it is on the waiting list and could have one.
- An order with `wait_until` is never just refused. It holds no wood while it's listed, and leaves the
  list only when it's promised, when it's cancelled, or on its last day.
- A cancellation frees exactly the wood that the order still holds, and nobody else's. An order never
  goes out on or after its `cancelled` date, and is cancelled on no other day.
- A loose order is rounded up to a whole stacked liter, and loose stock is rounded down.

Each time that the book is given a new forecast:
- An order's latest date isn't pushed back if its own wood can still keep it, even if it's already late
  and that wood would keep an older order on time. But once it's been delayed, an older order may take
  wood that would have brought it back to the date first promised.
- An order with a date is on stacks that are forecast to be dry enough on that date.
- An order keeps its stacks if it and all older orders are still on time with the wood that they have.
  An order's age counts from its first promise.

That doesn't guarantee a date. Rain can still slow an order's stack, including one that it was moved to
for an older order, and a later order may by then have taken the spare dry wood. Nor does it guarantee
a pickup: moves take no account of pickups, so an order can be moved to wood that's still wet on that day.

Of the comparison:
- The Python module is given every day's weather, and every stack, roof and pickup, each on its own day.
  It's never given an order or a cancellation on the wrong day. That it gets them all is only tested.
- The list of customers has everyone whose recorded dates or stacks differ between the books, and nobody
  else. Each order that differs is on it once, under its own customer.

## What's only tested
- That a delayed order gets the earliest day, from the one first promised, that's possible without moving
  an older order or pushing back a newer one's latest date. Also that it's left with no date only if
  there's none, and that the search ends. Generated yards are compared with a brute-force answer.
- That what a move takes from an order's stack is replaced from the oldest suitable stack with room for
  all of it. Generated yards, with chains of moves, are compared before and after.
- That the waiting list is tried every day, and that cancelled wood goes to a delayed order first.
- That wood which is still waiting with no date is of the order's species.
- Turning the files' text into rows. That the rows are then sorted, and fall on the season's days, is
  proved.
- The printed text: the list of customers, what's left to sell and the journal. The list is read back
  whole for generated outcomes, and a year of 1,000 orders is checked against its own journal.
- The old module's promises, cancellations, deliveries and pickups, and the replay's record of them.
  Generated seasons are compared with a plain model, for every order on every day.
- That each pickup that's turned away for wet wood is listed once, and no other is. The list is compared
  with the drying model in generated seasons, and in the year of 1,000 orders.
- The drying model and its glue. Readings and forecasts are compared exactly with a second statement of
  the model, src/drying_model.tests, and with a few figures worked by hand. That shows when the model
  changes, but not that it's true of real wood.
- Speed. An oversold, wet year takes about 7 s with 100 stacks and 1,000 orders, whether or not
  they're all willing to wait, and about 18 s with twice as many of each. Late orders cost the most, as
  each is searched for every day. A yard of one species with 1,000 orders and seven months of rain
  takes about 30 s.

## What's checked as it runs
Each value that Python returns is checked against its type, so a reading is always from 0 to 100%.
Each first promise checks that the search for wood succeeds on the day that was chosen for it.
The proofs are about runs that finish, and don't rule out a panic.
