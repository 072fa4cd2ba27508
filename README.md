# Firewood Ready by Autumn

This command is for a yard that sells birch and alder months before the wood is dry. The yard has an
older Python module that models the drying and promises delivery dates, and the command has a new order
book to take over those promises. It replays a season through both, with the same drying model, and
lists the customers whose delivery dates or stacks differ.

| | The old module, legacy/yard.py | The new book, src/book.stet |
|-|-|-|
| Promises | the oldest stack with room for the whole order | the earliest day, from as many stacks as it takes |
| Ten loose liters | seven stacked | six and two thirds |
| After a wet month | waits for that stack | moves orders to drier stacks, or gives a new date |
| An order that doesn't fit | is refused | goes on the waiting list, if it's willing to wait |

In neither does a first promise get earlier, even if drier wood arrives. An order that both delay alike
doesn't differ, so only the journal shows that delay.

## Running it
Building needs Python 3.11 or later and a C compiler. From the project's top, this builds the program
and replays the sample season:

    stet build
    tmp/main sample/weather.csv sample/stacks.csv sample/orders.csv

It prints [sample/report.txt](sample/report.txt), which begins as below, and ends with the wood that the
new book has left to sell. The liters after a stack's name are stacked.

    Orders that differ from 2026-04-01 to 2026-10-31: 3 of 6

    Mari Tamm
      Ordered 2026-04-03, 6000 l of loose birch at up to 20.0%: dates and stacks differ
        old: promised 2026-08-01, delivered 2026-08-12, from B1 (4200 l)
        new: promised 2026-08-01, delivered 2026-08-01, from B2 (4000 l)

With `--journal`, it first shows each day's events: stacks built and covered, and orders listed, promised,
moved, cancelled and delivered. The exit code is 0 whether or not anything differs, 2 for bad input,
1 if the Python module fails, and 3 if the output can't be written. If you move the program, keep
tmp/main.foreign beside it.

## The files
The three files are CSV with these columns. Dates are written as 2026-04-01, liters are whole, and
other numbers have at most one decimal place.

| File | Columns |
|-|-|
| Weather, a row for each day in turn | `date`, `temperature_c` (-60 to 60), `humidity_percent`, `rain_mm` |
| Stacks | `stack` (its name), `species` (birch or alder), `built`, `stacked_liters`, `moisture_percent`, `covered` (a date, or empty) |
| Orders | `customer`, `placed`, `species`, `liters`, `measure` (loose or stacked), `max_moisture_percent`, `wanted` (the earliest date, or empty), and optionally `wait_until`, `cancelled` and `pickup` (each a date, or empty) |

`wait_until`, `cancelled` and `pickup` must be later than `placed`, and the last two within the weather's
days. [NOTES.md](NOTES.md) has the finer rules.

Spell the columns' names just as above. In the orders, any other column with anything but spaces in it
is bad input, even one with no name. To keep a column of your own there, begin its name with `#`, as in
`#phone`, and it's ignored. Extra columns in the weather and the stacks are always ignored.

Spaces around a cell are ignored, whether or not it's quoted. Below the header, a row that has only
commas and spaces is skipped, though it counts in the line numbers of messages.

## Waiting and cancelling
An order with `wait_until` that the new book can't promise goes on the waiting list, holding no wood.
It's tried again each day, up to and including that date. The list is tried in the order placed, after
the open orders are reviewed and before that day's new ones. Anyone who's still on it when the season
ends is named in the report, just before the wood left to sell.

On an order's `cancelled` date, each book frees the wood that it holds for the order, and can use it
that same day. A listed order leaves the list. Nothing changes in a book that has already delivered or
refused the order. The report and the journal tell of these as:

    on the waiting list until 2026-06-30
    left the waiting list 2026-06-03
    promised 2026-09-01, cancelled 2026-06-04

## Picking up early
On an order's `pickup` date, each book sends out the wood that it holds for the order, along with that
day's other deliveries. The date first promised stays as it was, and the pickup reads like any delivery:

    promised 2026-09-01, delivered 2026-07-14, from B1 (4000 l)

**Wood that's too wet isn't released, even for a pickup.** If any of the order's wood is above its limit
that day, that book keeps the whole order open. Nothing changes in a book that holds no wood for the
order, and a pickup isn't kept for a later day.

Each order that a book still holds wood for at the end of its pickup day is listed, in the order placed,
whatever becomes of it later. The list comes after the orders that differ and before the waiting list,
and is left out if it's empty. A line may also end `in the old book` or `in the new book`.

    Pickups turned away:
      Mari, 2000 l of stacked birch at up to 20.0%: came 2026-06-04, too wet in both books

## How far to trust the drying model
Every moisture and date comes from the old module's model, so check the wood before it goes out.
- **Its drying rates aren't measured.** Real stacks may dry faster or slower.
- **Its rain dries very green wood.** Rain pulls an open stack toward 45% moisture, even from above. So
  in wet weather, a stack that's wetter than that can read drier in the open than under a roof.

## What's proved
The three rules of [SPEC.md](SPEC.md) are proved for the new book, whatever moisture Python reports.

1. **No stack is promised for more whole liters than it holds.** When the season ends, each liter is in
   one customer's order or is left to sell.
2. **Wood is released only when its modeled moisture meets the order's limit,** by the reading that
   Python gave for that stack on that day. That goes for a pickup too.
3. **A new order never pushes back a date already promised to someone else.** Placing an order, or
   promising one from the waiting list, changes nobody else's date or stacks.

More is proved of the new book. Every order is tried on the day that it's placed, and gets the earliest
day on which it's wanted and enough free wood is forecast to suit it. A try fails only if there's no such
day. An order with `wait_until` then stays on the list, holding no wood, until it's promised or cancelled
or that date comes. No order gets its first promise while an earlier one on the list could have one
instead. A loose order is rounded up to a whole stacked liter, and loose stock is rounded down.

Unless it's cancelled, a promised order always has all of its wood set aside. It goes out whole, only
once and as the right species, and before its promised date only for a pickup. On its `pickup` date, it
goes out if all the wood that it holds is fit to go. A cancellation frees exactly the wood that the
order still holds, and no order goes out on or after its `cancelled` date.

After each new forecast, an order with a date is on stacks that are forecast to be dry enough by then, and
its latest date isn't pushed back if its own wood can still keep it. It keeps its stacks if it and all
older orders are still on time with the wood that they have.

Of the comparison, it's proved that the Python module is given every day's weather, and every stack, roof
and pickup, each on its own day, and never an order or a cancellation on the wrong day. The list of
customers has everyone whose recorded dates or stacks differ, and nobody else.

**None of this guarantees a date.** Rain can still slow an order's stack, including one that it was moved
to for an older order, and a later order may by then have taken the spare dry wood. **Nor does it guarantee
a pickup.** Moves take no account of pickups, so an order can be moved to wood that's still wet on that day.

The proofs are about runs that finish, and don't rule out a panic. Two things are checked on every call
instead: that each value from Python fits its type, so that a reading is from 0 to 100%, and that the
search for a first promise's wood succeeds on the day that was chosen.

## What's only tested
The steps around the proofs are only tested. They are turning the files' text into rows, giving the book a
forecast for every stack under that stack's own species, and printing the report and the journal. So is
the list of pickups turned away, which is compared with the drying model in generated seasons.

In the new book, it's only tested that a delayed order gets the earliest day that's possible without moving
an older order or pushing back a newer one, that it's left with no date only if there's none, and that
the search ends. Generated yards are compared with a brute-force answer for that. It's also only tested
which stacks an order gets or is moved to, that an order with no date waits on wood of its own species,
that the waiting list is tried every day, and that cancelled wood goes to a delayed order first.

That the old module gets every order and cancellation is only tested. Its promises, cancellations,
deliveries and pickups, and the record of them, are compared with a plain model in generated seasons.
Its readings and forecasts are compared exactly with a second statement of the drying model, and with a
few figures worked by hand. That shows when the model changes, but not that it's true of real wood.

A year of 100 stacks and 1,000 orders, oversold and wet, is checked against its own journal. It takes about
7 s, or about 18 s with twice as many of each. Late orders cost the most, so a yard of one species with
1,000 orders and seven months of rain takes about 30 s.

## Working on it
Start with `play_day` in src/day.stet, which has the steps of a day. Each module begins by saying what
it's for. A module's tests are beside it, those of the whole command are in src/command, and the scripts
in test/ run the built program. A change has to pass these two commands:

    stet prove --thorough
    stet test --thorough --scripts
