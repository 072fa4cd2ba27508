// Pickups, and the list of those that are turned away.
import server/scenarios { CommandResult, run_command }
import /src/main { all_files, with_files }
import /src/samples { dry_stack, june, orders_header_with, stacks_header, weather_from_june }

test "an order that's picked up goes out that day, and not again on its date" with scenarios {
  weather = weather_from_june([june, june, june, june, june, june])
  stacks = stacks_header + dry_stack
  orders = orders_header_with("pickup") + """
    Mari,2026-06-01,birch,6000,loose,20.0,2026-06-05,2026-06-03
    Jaan,2026-06-02,birch,2000,stacked,20.0,2026-09-01,
    """
  with_files(weather, stacks, orders, () => {
    stdout = """
      2026-06-01 B1 is built: 9000 l of birch at 18.0%
      2026-06-01 B1 is moved under cover
      2026-06-01 Mari, 6000 l of loose birch at up to 20.0%
          old: promised 2026-06-05, expected 2026-06-05, from B1 (4200 l)
          new: promised 2026-06-05, expected 2026-06-05, from B1 (4000 l)
      2026-06-02 Jaan, 2000 l of stacked birch at up to 20.0%
          old: promised 2026-09-01, expected 2026-09-01, from B1 (2000 l)
          new: promised 2026-09-01, expected 2026-09-01, from B1 (2000 l)
      2026-06-03 Mari, 6000 l of loose birch at up to 20.0%
          old: promised 2026-06-05, delivered 2026-06-03, from B1 (4200 l)
          new: promised 2026-06-05, delivered 2026-06-03, from B1 (4000 l)

      Orders that differ from 2026-06-01 to 2026-06-06: 0 of 2

      Left to sell:
        B1: 3000 l of birch stacked, or 4500 l loose

      """
    expect run_command("--journal {all_files}") == CommandResult { stdout }
  })
}

test "a pickup takes each book's own wood, and is compared like any delivery" with scenarios {
  weather = weather_from_june([june, june, june, june])
  stacks = stacks_header + """
    B1,birch,2026-06-01,3000,18,2026-06-01
    B2,birch,2026-06-01,3000,17,2026-06-01
    """
  orders = orders_header_with("pickup") + """
    Liis,2026-06-01,birch,5000,stacked,20.0,2026-09-01,2026-06-04
    Jaan,2026-06-02,birch,1000,stacked,20.0,2026-09-01,2026-06-03
    """
  with_files(weather, stacks, orders, () => {
    stdout = """
      Orders that differ from 2026-06-01 to 2026-06-04: 2 of 2

      Liis
        Ordered 2026-06-01, 5000 l of stacked birch at up to 20.0%: dates and stacks differ
          old: refused
          new: promised 2026-09-01, delivered 2026-06-04, from B1 (3000 l) and B2 (2000 l)

      Jaan
        Ordered 2026-06-02, 1000 l of stacked birch at up to 20.0%: stacks differ
          old: promised 2026-09-01, delivered 2026-06-03, from B1 (1000 l)
          new: promised 2026-09-01, delivered 2026-06-03, from B2 (1000 l)

      No wood is left to sell.

      """
    expect run_command(all_files) == CommandResult { stdout }
  })
}

test "a cancellation comes before that day's pickup, and no order goes out twice" with scenarios {
  weather = weather_from_june([june, june, june, june, june])
  stacks = stacks_header + dry_stack
  orders = orders_header_with("cancelled,pickup") + """
    Aino,2026-06-01,birch,1000,stacked,20.0,2026-06-03,,2026-06-03
    Peeter,2026-06-01,birch,1000,stacked,20.0,2026-06-02,,2026-06-04
    Mari,2026-06-01,birch,2000,stacked,20.0,2026-09-01,2026-06-04,2026-06-03
    Jaan,2026-06-01,birch,1500,stacked,20.0,2026-09-01,2026-06-03,2026-06-03
    Kadri,2026-06-01,birch,500,stacked,20.0,2026-09-01,2026-06-02,2026-06-05
    """
  with_files(weather, stacks, orders, () => {
    stdout = """
      2026-06-01 B1 is built: 9000 l of birch at 18.0%
      2026-06-01 B1 is moved under cover
      2026-06-01 Aino, 1000 l of stacked birch at up to 20.0%
          old: promised 2026-06-03, expected 2026-06-03, from B1 (1000 l)
          new: promised 2026-06-03, expected 2026-06-03, from B1 (1000 l)
      2026-06-01 Peeter, 1000 l of stacked birch at up to 20.0%
          old: promised 2026-06-02, expected 2026-06-02, from B1 (1000 l)
          new: promised 2026-06-02, expected 2026-06-02, from B1 (1000 l)
      2026-06-01 Mari, 2000 l of stacked birch at up to 20.0%
          old: promised 2026-09-01, expected 2026-09-01, from B1 (2000 l)
          new: promised 2026-09-01, expected 2026-09-01, from B1 (2000 l)
      2026-06-01 Jaan, 1500 l of stacked birch at up to 20.0%
          old: promised 2026-09-01, expected 2026-09-01, from B1 (1500 l)
          new: promised 2026-09-01, expected 2026-09-01, from B1 (1500 l)
      2026-06-01 Kadri, 500 l of stacked birch at up to 20.0%
          old: promised 2026-09-01, expected 2026-09-01, from B1 (500 l)
          new: promised 2026-09-01, expected 2026-09-01, from B1 (500 l)
      2026-06-02 Peeter, 1000 l of stacked birch at up to 20.0%
          old: promised 2026-06-02, delivered 2026-06-02, from B1 (1000 l)
          new: promised 2026-06-02, delivered 2026-06-02, from B1 (1000 l)
      2026-06-02 Kadri, 500 l of stacked birch at up to 20.0%
          old: promised 2026-09-01, cancelled 2026-06-02
          new: promised 2026-09-01, cancelled 2026-06-02
      2026-06-03 Aino, 1000 l of stacked birch at up to 20.0%
          old: promised 2026-06-03, delivered 2026-06-03, from B1 (1000 l)
          new: promised 2026-06-03, delivered 2026-06-03, from B1 (1000 l)
      2026-06-03 Mari, 2000 l of stacked birch at up to 20.0%
          old: promised 2026-09-01, delivered 2026-06-03, from B1 (2000 l)
          new: promised 2026-09-01, delivered 2026-06-03, from B1 (2000 l)
      2026-06-03 Jaan, 1500 l of stacked birch at up to 20.0%
          old: promised 2026-09-01, cancelled 2026-06-03
          new: promised 2026-09-01, cancelled 2026-06-03

      Orders that differ from 2026-06-01 to 2026-06-05: 0 of 5

      Left to sell:
        B1: 5000 l of birch stacked, or 7500 l loose

      """
    expect run_command("--journal {all_files}") == CommandResult { stdout }
  })
}

test "a listed order can be picked up on the day that it's promised, but not before"
    with scenarios {
  weather = weather_from_june([june, june, june, june, june])
  stacks = stacks_header + "A1,alder,2026-06-03,6000,18,2026-06-03"
  orders = orders_header_with("wait_until,pickup") + """
    Mari,2026-06-01,alder,2000,stacked,20.0,2026-09-01,2026-06-30,2026-06-02
    Jaan,2026-06-01,alder,2000,stacked,20.0,2026-09-01,2026-06-30,2026-06-03
    Saun,2026-06-01,alder,8000,stacked,20.0,,2026-06-30,2026-06-04
    """
  with_files(weather, stacks, orders, () => {
    stdout = """
      2026-06-01 Mari, 2000 l of stacked alder at up to 20.0%
          old: refused
          new: on the waiting list until 2026-06-30
      2026-06-01 Jaan, 2000 l of stacked alder at up to 20.0%
          old: refused
          new: on the waiting list until 2026-06-30
      2026-06-01 Saun, 8000 l of stacked alder at up to 20.0%
          old: refused
          new: on the waiting list until 2026-06-30
      2026-06-03 A1 is built: 6000 l of alder at 18.0%
      2026-06-03 A1 is moved under cover
      2026-06-03 Mari, 2000 l of stacked alder at up to 20.0%
          old: refused
          new: promised 2026-09-01, expected 2026-09-01, from A1 (2000 l)
      2026-06-03 Jaan, 2000 l of stacked alder at up to 20.0%
          old: refused
          new: promised 2026-09-01, delivered 2026-06-03, from A1 (2000 l)

      Orders that differ from 2026-06-01 to 2026-06-05: 2 of 3

      Mari
        Ordered 2026-06-01, 2000 l of stacked alder at up to 20.0%: dates and stacks differ
          old: refused
          new: promised 2026-09-01, expected 2026-09-01, from A1 (2000 l)

      Jaan
        Ordered 2026-06-01, 2000 l of stacked alder at up to 20.0%: dates and stacks differ
          old: refused
          new: promised 2026-09-01, delivered 2026-06-03, from A1 (2000 l)

      Still on the waiting list:
        Saun, 8000 l of stacked alder at up to 20.0%: ordered 2026-06-01, waits until 2026-06-30

      Left to sell:
        A1: 2000 l of alder stacked, or 3000 l loose

      """
    expect run_command("--journal {all_files}") == CommandResult { stdout }
  })
}

test "a book whose wood is too wet on the day of a pickup keeps the order as it was"
    with scenarios {
  weather = weather_from_june([june, june, june, june])
  stacks = stacks_header + """
    Shed,birch,2026-06-01,1000,17,2026-06-01
    Open,birch,2026-06-01,5000,30,
    """
  orders = orders_header_with("pickup") + """
    Mari,2026-06-01,birch,1500,loose,20.0,2026-09-01,2026-06-02
    Jaan,2026-06-01,birch,1000,stacked,29.5,2026-06-04,2026-06-02
    """
  with_files(weather, stacks, orders, () => {
    stdout = """
      2026-06-01 Shed is built: 1000 l of birch at 17.0%
      2026-06-01 Shed is moved under cover
      2026-06-01 Open is built: 5000 l of birch at 30.0%
      2026-06-01 Mari, 1500 l of loose birch at up to 20.0%
          old: promised 2026-09-01, expected 2026-09-01, from Open (1050 l)
          new: promised 2026-09-01, expected 2026-09-01, from Shed (1000 l)
      2026-06-01 Jaan, 1000 l of stacked birch at up to 29.5%
          old: promised 2026-06-04, expected 2026-06-04, from Shed (1000 l)
          new: promised 2026-06-04, expected 2026-06-04, from Open (1000 l)
      2026-06-02 Mari, 1500 l of loose birch at up to 20.0%
          old: promised 2026-09-01, expected 2026-09-01, from Open (1050 l)
          new: promised 2026-09-01, delivered 2026-06-02, from Shed (1000 l)
      2026-06-02 Jaan, 1000 l of stacked birch at up to 29.5%
          old: promised 2026-06-04, delivered 2026-06-02, from Shed (1000 l)
          new: promised 2026-06-04, expected 2026-06-04, from Open (1000 l)
      2026-06-04 Jaan, 1000 l of stacked birch at up to 29.5%
          old: promised 2026-06-04, delivered 2026-06-02, from Shed (1000 l)
          new: promised 2026-06-04, delivered 2026-06-04, from Open (1000 l)

      Orders that differ from 2026-06-01 to 2026-06-04: 2 of 2

      Mari
        Ordered 2026-06-01, 1500 l of loose birch at up to 20.0%: dates and stacks differ
          old: promised 2026-09-01, expected 2026-09-01, from Open (1050 l)
          new: promised 2026-09-01, delivered 2026-06-02, from Shed (1000 l)

      Jaan
        Ordered 2026-06-01, 1000 l of stacked birch at up to 29.5%: dates and stacks differ
          old: promised 2026-06-04, delivered 2026-06-02, from Shed (1000 l)
          new: promised 2026-06-04, delivered 2026-06-04, from Open (1000 l)

      Pickups turned away:
        Mari, 1500 l of loose birch at up to 20.0%: came 2026-06-02, too wet in the old book
        Jaan, 1000 l of stacked birch at up to 29.5%: came 2026-06-02, too wet in the new book

      Left to sell:
        Open: 4000 l of birch stacked, or 6000 l loose

      """
    expect run_command("--journal {all_files}") == CommandResult { stdout }
  })
}

test "pickups that are turned away are listed in the order placed, whatever happens later"
    with scenarios {
  weather = weather_from_june([june, june, june, june, june])
  stacks = stacks_header + """
    Green,birch,2026-06-01,6000,30,
    G2,birch,2026-06-01,2000,30,
    Shed,birch,2026-06-01,2000,18,2026-06-01
    """
  orders = orders_header_with("wait_until,cancelled,pickup") + """
    Mari,2026-06-01,birch,2000,stacked,20.0,2026-09-01,,,2026-06-04
    Jaan,2026-06-01,birch,2000,stacked,20.0,,,,2026-06-03
    Liis,2026-06-02,birch,5000,stacked,20.0,2026-09-01,,2026-06-05,2026-06-03
    Saun,2026-06-02,birch,8000,stacked,20.0,,2026-06-30,,2026-06-04
    """
  with_files(weather, stacks, orders, () => {
    stdout = """
      Orders that differ from 2026-06-01 to 2026-06-05: 2 of 4

      Jaan
        Ordered 2026-06-01, 2000 l of stacked birch at up to 20.0%: dates and stacks differ
          old: promised 2026-08-12, expected 2026-08-12, from Green (2000 l)
          new: promised 2026-06-01, delivered 2026-06-01, from Shed (2000 l)

      Liis
        Ordered 2026-06-02, 5000 l of stacked birch at up to 20.0%: dates differ
          old: refused
          new: promised 2026-09-01, cancelled 2026-06-05

      Pickups turned away:
        Mari, 2000 l of stacked birch at up to 20.0%: came 2026-06-04, too wet in both books
        Jaan, 2000 l of stacked birch at up to 20.0%: came 2026-06-03, too wet in the old book
        Liis, 5000 l of stacked birch at up to 20.0%: came 2026-06-03, too wet in the new book

      Still on the waiting list:
        Saun, 8000 l of stacked birch at up to 20.0%: ordered 2026-06-02, waits until 2026-06-30

      Left to sell:
        Green: 4000 l of birch stacked, or 6000 l loose
        G2: 2000 l of birch stacked, or 3000 l loose

      """
    expect run_command(all_files) == CommandResult { stdout }
  })
}
