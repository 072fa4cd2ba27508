// What becomes of orders whose wood dries slowly, and of the newer ones that are moved for them.
import server/scenarios { CommandResult, run_command }
import /src/main { all_files, with_files }
import /src/samples {
  april, august, cloudburst, downpour, july, june, may, orders_header, orders_header_with,
  september, stacks_header, weather_by_month, weather_from_june,
}

test "a first promise never gets earlier, and only the journal shows a delay that both books share"
    with scenarios {
  weather = weather_from_june([cloudburst, june, june, june, june, june, june, june, june])
  stacks = stacks_header + """
    Green,birch,2026-06-01,2000,30,
    Shed,birch,2026-06-02,2000,18,2026-06-02
    A1,alder,2026-06-01,1000,19.9,
    """
  orders = orders_header + """
    Mari,2026-06-01,birch,2000,stacked,20.0,
    Jaan,2026-06-01,alder,1000,stacked,20.0,2026-06-02
    """
  with_files(weather, stacks, orders, () => {
    stdout = """
      2026-06-01 Green is built: 2000 l of birch at 30.0%
      2026-06-01 A1 is built: 1000 l of alder at 19.9%
      2026-06-01 Mari, 2000 l of stacked birch at up to 20.0%
          old: promised 2026-08-12, expected 2026-08-12, from Green (2000 l)
          new: promised 2026-08-12, expected 2026-08-12, from Green (2000 l)
      2026-06-01 Jaan, 1000 l of stacked alder at up to 20.0%
          old: promised 2026-06-02, expected 2026-06-02, from A1 (1000 l)
          new: promised 2026-06-02, expected 2026-06-02, from A1 (1000 l)
      2026-06-02 Shed is built: 2000 l of birch at 18.0%
      2026-06-02 Shed is moved under cover
      2026-06-02 Mari, 2000 l of stacked birch at up to 20.0%
          old: promised 2026-08-12, expected 2026-08-12, from Green (2000 l)
          new: promised 2026-08-12, expected 2026-08-12, from Shed (2000 l)
      2026-06-02 Jaan, 1000 l of stacked alder at up to 20.0%
          old: promised 2026-06-02, waiting with no date, from A1 (1000 l)
          new: promised 2026-06-02, expected 2026-06-07, from A1 (1000 l)
      2026-06-07 Jaan, 1000 l of stacked alder at up to 20.0%
          old: promised 2026-06-02, delivered 2026-06-07, from A1 (1000 l)
          new: promised 2026-06-02, delivered 2026-06-07, from A1 (1000 l)

      Orders that differ from 2026-06-01 to 2026-06-09: 1 of 2

      Mari
        Ordered 2026-06-01, 2000 l of stacked birch at up to 20.0%: stacks differ
          old: promised 2026-08-12, expected 2026-08-12, from Green (2000 l)
          new: promised 2026-08-12, expected 2026-08-12, from Shed (2000 l)

      Left to sell:
        Green: 2000 l of birch stacked, or 3000 l loose

      """
    expect run_command("--journal {all_files}") == CommandResult { stdout }
  })
}

test "an order with no date keeps its wood from a new one, and gets a date once it's covered"
    with scenarios {
  weather = weather_from_june([cloudburst, june, june, june])
  stacks = stacks_header + "Open,birch,2026-06-01,2000,15,2026-06-04"
  orders = orders_header + """
    Mari,2026-06-01,birch,2000,stacked,15.5,2026-06-04
    Jaan,2026-06-03,birch,1000,stacked,25.0,
    """
  with_files(weather, stacks, orders, () => {
    stdout = """
      2026-06-01 Open is built: 2000 l of birch at 15.0%
      2026-06-01 Mari, 2000 l of stacked birch at up to 15.5%
          old: promised 2026-06-04, expected 2026-06-04, from Open (2000 l)
          new: promised 2026-06-04, expected 2026-06-04, from Open (2000 l)
      2026-06-02 Mari, 2000 l of stacked birch at up to 15.5%
          old: promised 2026-06-04, expected 2026-06-04, from Open (2000 l)
          new: promised 2026-06-04, waiting with no date, from Open (2000 l)
      2026-06-03 Jaan, 1000 l of stacked birch at up to 25.0%
          old: refused
          new: refused
      2026-06-04 Open is moved under cover
      2026-06-04 Mari, 2000 l of stacked birch at up to 15.5%
          old: promised 2026-06-04, waiting with no date, from Open (2000 l)
          new: promised 2026-06-04, expected 2026-06-09, from Open (2000 l)

      Orders that differ from 2026-06-01 to 2026-06-04: 1 of 2

      Mari
        Ordered 2026-06-01, 2000 l of stacked birch at up to 15.5%: dates differ
          old: promised 2026-06-04, waiting with no date, from Open (2000 l)
          new: promised 2026-06-04, expected 2026-06-09, from Open (2000 l)

      No wood is left to sell.

      """
    expect run_command("--journal {all_files}") == CommandResult { stdout }
  })
}

test "a moved order gets the one stack that has room for it, and is on time" with scenarios {
  weather = weather_by_month([april, may, "12,93,10", july, august, september, "6,86,2.2"])
  stacks = stacks_header + """
    Rest,birch,2026-04-01,1000,50,
    Open,birch,2026-04-01,5000,45,
    Shed,birch,2026-04-01,5000,18,2026-04-01
    """
  orders = orders_header + """
    Mari,2026-04-01,birch,5000,stacked,20.0,2026-07-15
    Jaan,2026-04-02,birch,5000,stacked,20.0,2026-09-15
    Kadri,2026-06-10,birch,1000,stacked,20.0,2026-09-15
    """
  with_files(weather, stacks, orders, () => {
    stdout = """
      Orders that differ from 2026-04-01 to 2026-10-31: 2 of 3

      Mari
        Ordered 2026-04-01, 5000 l of stacked birch at up to 20.0%: dates and stacks differ
          old: promised 2026-07-15, delivered 2026-09-12, from Open (5000 l)
          new: promised 2026-07-15, delivered 2026-07-15, from Shed (5000 l)

      Jaan
        Ordered 2026-04-02, 5000 l of stacked birch at up to 20.0%: stacks differ
          old: promised 2026-09-15, delivered 2026-09-15, from Shed (5000 l)
          new: promised 2026-09-15, delivered 2026-09-15, from Open (5000 l)

      No wood is left to sell.

      """
    expect run_command(all_files) == CommandResult { stdout }
  })
}

test "a moved order keeps what wasn't taken, and gets the rest from one stack" with scenarios {
  weather = weather_from_june([cloudburst, june, june])
  stacks = stacks_header + """
    Rest,birch,2026-06-01,1000,30,
    Open,birch,2026-06-01,4000,19.9,
    Shed,birch,2026-06-01,6000,18,2026-06-01
    """
  orders = orders_header + """
    Mari,2026-06-01,birch,4000,stacked,20.0,2026-06-03
    Jaan,2026-06-01,birch,6000,stacked,20.0,2026-09-01
    """
  with_files(weather, stacks, orders, () => {
    stdout = """
      2026-06-01 Rest is built: 1000 l of birch at 30.0%
      2026-06-01 Open is built: 4000 l of birch at 19.9%
      2026-06-01 Shed is built: 6000 l of birch at 18.0%
      2026-06-01 Shed is moved under cover
      2026-06-01 Mari, 4000 l of stacked birch at up to 20.0%
          old: promised 2026-06-03, expected 2026-06-03, from Open (4000 l)
          new: promised 2026-06-03, expected 2026-06-03, from Open (4000 l)
      2026-06-01 Jaan, 6000 l of stacked birch at up to 20.0%
          old: promised 2026-09-01, expected 2026-09-01, from Shed (6000 l)
          new: promised 2026-09-01, expected 2026-09-01, from Shed (6000 l)
      2026-06-02 Mari, 4000 l of stacked birch at up to 20.0%
          old: promised 2026-06-03, expected 2026-06-03, from Open (4000 l)
          new: promised 2026-06-03, expected 2026-06-03, from Shed (4000 l)
      2026-06-02 Jaan, 6000 l of stacked birch at up to 20.0%
          old: promised 2026-09-01, expected 2026-09-01, from Shed (6000 l)
          new: promised 2026-09-01, expected 2026-09-01, from Open (4000 l) and Shed (2000 l)
      2026-06-03 Mari, 4000 l of stacked birch at up to 20.0%
          old: promised 2026-06-03, waiting with no date, from Open (4000 l)
          new: promised 2026-06-03, delivered 2026-06-03, from Shed (4000 l)

      Orders that differ from 2026-06-01 to 2026-06-03: 2 of 2

      Mari
        Ordered 2026-06-01, 4000 l of stacked birch at up to 20.0%: dates and stacks differ
          old: promised 2026-06-03, waiting with no date, from Open (4000 l)
          new: promised 2026-06-03, delivered 2026-06-03, from Shed (4000 l)

      Jaan
        Ordered 2026-06-01, 6000 l of stacked birch at up to 20.0%: stacks differ
          old: promised 2026-09-01, expected 2026-09-01, from Shed (6000 l)
          new: promised 2026-09-01, expected 2026-09-01, from Open (4000 l) and Shed (2000 l)

      Left to sell:
        Rest: 1000 l of birch stacked, or 1500 l loose

      """
    expect run_command("--journal {all_files}") == CommandResult { stdout }
  })
}

test "what's taken from each of an order's stacks is replaced by itself" with scenarios {
  weather = weather_from_june([cloudburst, june, june])
  stacks = stacks_header + """
    Rest,birch,2026-06-01,1000,30,
    Open,birch,2026-06-01,4000,19.9,
    Roof,birch,2026-06-01,1000,18,2026-06-01
    Shed,birch,2026-06-01,3000,18,2026-06-01
    """
  orders = orders_header_with("cancelled") + """
    Mari,2026-06-01,birch,4000,stacked,20.0,2026-06-03,
    Kadri,2026-06-01,birch,1000,stacked,20.0,2026-09-01,2026-06-02
    Jaan,2026-06-01,birch,4000,stacked,20.0,2026-09-01,
    """
  with_files(weather, stacks, orders, () => {
    stdout = """
      2026-06-01 Rest is built: 1000 l of birch at 30.0%
      2026-06-01 Open is built: 4000 l of birch at 19.9%
      2026-06-01 Roof is built: 1000 l of birch at 18.0%
      2026-06-01 Roof is moved under cover
      2026-06-01 Shed is built: 3000 l of birch at 18.0%
      2026-06-01 Shed is moved under cover
      2026-06-01 Mari, 4000 l of stacked birch at up to 20.0%
          old: promised 2026-06-03, expected 2026-06-03, from Open (4000 l)
          new: promised 2026-06-03, expected 2026-06-03, from Open (4000 l)
      2026-06-01 Kadri, 1000 l of stacked birch at up to 20.0%
          old: promised 2026-09-01, expected 2026-09-01, from Rest (1000 l)
          new: promised 2026-09-01, expected 2026-09-01, from Rest (1000 l)
      2026-06-01 Jaan, 4000 l of stacked birch at up to 20.0%
          old: refused
          new: promised 2026-09-01, expected 2026-09-01, from Roof (1000 l) and Shed (3000 l)
      2026-06-02 Mari, 4000 l of stacked birch at up to 20.0%
          old: promised 2026-06-03, expected 2026-06-03, from Open (4000 l)
          new: promised 2026-06-03, expected 2026-06-03, from Roof (1000 l) and Shed (3000 l)
      2026-06-02 Kadri, 1000 l of stacked birch at up to 20.0%
          old: promised 2026-09-01, cancelled 2026-06-02
          new: promised 2026-09-01, cancelled 2026-06-02
      2026-06-02 Jaan, 4000 l of stacked birch at up to 20.0%
          old: refused
          new: promised 2026-09-01, expected 2026-09-01, from Rest (1000 l) and Open (3000 l)
      2026-06-03 Mari, 4000 l of stacked birch at up to 20.0%
          old: promised 2026-06-03, waiting with no date, from Open (4000 l)
          new: promised 2026-06-03, delivered 2026-06-03, from Roof (1000 l) and Shed (3000 l)

      Orders that differ from 2026-06-01 to 2026-06-03: 2 of 3

      Mari
        Ordered 2026-06-01, 4000 l of stacked birch at up to 20.0%: dates and stacks differ
          old: promised 2026-06-03, waiting with no date, from Open (4000 l)
          new: promised 2026-06-03, delivered 2026-06-03, from Roof (1000 l) and Shed (3000 l)

      Jaan
        Ordered 2026-06-01, 4000 l of stacked birch at up to 20.0%: dates and stacks differ
          old: refused
          new: promised 2026-09-01, expected 2026-09-01, from Rest (1000 l) and Open (3000 l)

      Left to sell:
        Open: 1000 l of birch stacked, or 1500 l loose

      """
    expect run_command("--journal {all_files}") == CommandResult { stdout }
  })
}

test "wood that two orders take in one chain of moves is replaced from one stack" with scenarios {
  weather = weather_from_june([cloudburst, june, june])
  stacks = stacks_header + """
    Rest,birch,2026-06-01,1000,30,
    Open,birch,2026-06-01,5000,19.9,
    Shed,birch,2026-06-01,5000,18,2026-06-01
    Roof,birch,2026-06-01,5000,22,2026-06-01
    """
  orders = orders_header + """
    Mari,2026-06-01,birch,5000,stacked,20.0,2026-06-03
    Jaan,2026-06-01,birch,1000,stacked,17.0,2026-09-01
    Liis,2026-06-01,birch,4000,stacked,17.0,2026-09-01
    Saun,2026-06-01,birch,5000,stacked,20.0,2026-09-01
    """
  with_files(weather, stacks, orders, () => {
    stdout = """
      Orders that differ from 2026-06-01 to 2026-06-03: 4 of 4

      Mari
        Ordered 2026-06-01, 5000 l of stacked birch at up to 20.0%: dates and stacks differ
          old: promised 2026-06-03, waiting with no date, from Open (5000 l)
          new: promised 2026-06-03, delivered 2026-06-03, from Shed (5000 l)

      Jaan
        Ordered 2026-06-01, 1000 l of stacked birch at up to 17.0%: dates and stacks differ
          old: promised 2027-05-24, expected 2027-05-24, from Rest (1000 l)
          new: promised 2026-09-01, expected 2026-09-01, from Roof (1000 l)

      Liis
        Ordered 2026-06-01, 4000 l of stacked birch at up to 17.0%: stacks differ
          old: promised 2026-09-01, expected 2026-09-01, from Shed (4000 l)
          new: promised 2026-09-01, expected 2026-09-01, from Roof (4000 l)

      Saun
        Ordered 2026-06-01, 5000 l of stacked birch at up to 20.0%: stacks differ
          old: promised 2026-09-01, expected 2026-09-01, from Roof (5000 l)
          new: promised 2026-09-01, expected 2026-09-01, from Open (5000 l)

      Left to sell:
        Rest: 1000 l of birch stacked, or 1500 l loose

      """
    expect run_command(all_files) == CommandResult { stdout }
  })
}

test "an order from the list can't move one that was placed later but promised first"
    with scenarios {
  weather = weather_from_june([june, june, june, downpour, june, june])
  stacks = stacks_header + """
    Shed,birch,2026-06-01,3000,17,2026-06-01
    Open,birch,2026-06-03,3000,20,
    Roof,birch,2026-06-03,2000,17,2026-06-03
    """
  orders = orders_header_with("wait_until") + """
    Mari,2026-06-01,birch,5000,stacked,20.0,2026-06-06,2026-06-04
    Jaan,2026-06-02,birch,3000,stacked,20.0,2026-09-01,
    """
  with_files(weather, stacks, orders, () => {
    stdout = """
      2026-06-01 Shed is built: 3000 l of birch at 17.0%
      2026-06-01 Shed is moved under cover
      2026-06-01 Mari, 5000 l of stacked birch at up to 20.0%
          old: refused
          new: on the waiting list until 2026-06-04
      2026-06-02 Jaan, 3000 l of stacked birch at up to 20.0%
          old: promised 2026-09-01, expected 2026-09-01, from Shed (3000 l)
          new: promised 2026-09-01, expected 2026-09-01, from Shed (3000 l)
      2026-06-03 Open is built: 3000 l of birch at 20.0%
      2026-06-03 Roof is built: 2000 l of birch at 17.0%
      2026-06-03 Roof is moved under cover
      2026-06-03 Mari, 5000 l of stacked birch at up to 20.0%
          old: refused
          new: promised 2026-06-06, expected 2026-06-06, from Open (3000 l) and Roof (2000 l)
      2026-06-05 Mari, 5000 l of stacked birch at up to 20.0%
          old: refused
          new: promised 2026-06-06, expected 2026-06-11, from Open (3000 l) and Roof (2000 l)

      Orders that differ from 2026-06-01 to 2026-06-06: 1 of 2

      Mari
        Ordered 2026-06-01, 5000 l of stacked birch at up to 20.0%: dates and stacks differ
          old: refused
          new: promised 2026-06-06, expected 2026-06-11, from Open (3000 l) and Roof (2000 l)

      No wood is left to sell.

      """
    expect run_command("--journal {all_files}") == CommandResult { stdout }
  })
}
