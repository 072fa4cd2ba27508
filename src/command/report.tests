// Who is listed in the report and how, and what the journal adds.
import server/scenarios { CommandResult, run_command }
import /src/main { all_files, with_files }
import /src/samples {
  april, august, july, june, mari_and_ulo, may, open_and_shed, orders_header, stacks_header,
  weather_by_month, weather_from_june, wet,
}

test "nobody is listed when the books agree" with scenarios {
  weather = weather_by_month([april, may, june, july, august])
  stacks = stacks_header + open_and_shed
  orders = orders_header + mari_and_ulo
  with_files(weather, stacks, orders, () => {
    stdout = """
      Orders that differ from 2026-04-01 to 2026-08-31: 0 of 2

      Left to sell:
        Open: 1333 l of birch stacked, or 1999 l loose
        Shed: 5000 l of birch stacked, or 7500 l loose

      """
    expect run_command(all_files) == CommandResult { stdout }
  })
}

test "a wet July lists the customer who was moved, and not the other" with scenarios {
  weather = weather_by_month([april, may, june, wet, august])
  stacks = stacks_header + open_and_shed
  orders = orders_header + mari_and_ulo
  with_files(weather, stacks, orders, () => {
    stdout = """
      Orders that differ from 2026-04-01 to 2026-08-31: 1 of 2

      Mari
        Ordered 2026-04-02, 3000 l of stacked birch at up to 20.0%: dates and stacks differ
          old: promised 2026-08-15, waiting with no date, from Open (3000 l)
          new: promised 2026-08-15, delivered 2026-08-15, from Shed (3000 l)

      Left to sell:
        Open: 4333 l of birch stacked, or 6499 l loose
        Shed: 2000 l of birch stacked, or 3000 l loose

      """
    expect run_command(all_files) == CommandResult { stdout }
  })
}

test "a customer's orders are listed together, and a name can't forge a line" with scenarios {
  weather = weather_by_month([april, may, june, july, august])
  stacks = stacks_header + open_and_shed
  orders = orders_header + """
    "Mari\nTamm",2026-04-02,birch,6000,stacked,30,2026-09-10
    "MARI\nTAMM",2026-04-03,birch,6000,loose,30,2026-09-11
    """
  with_files(weather, stacks, orders, () => {
    stdout = """
      Orders that differ from 2026-04-01 to 2026-08-31: 2 of 2

      Mari\u{fffd}Tamm
        Ordered 2026-04-02, 6000 l of stacked birch at up to 30.0%: dates and stacks differ
          old: refused
          new: promised 2026-09-10, expected 2026-09-10, from Open (5000 l) and Shed (1000 l)
        Ordered 2026-04-03, 6000 l of loose birch at up to 30.0%: stacks differ
          old: promised 2026-09-11, expected 2026-09-11, from Open (4200 l)
          new: promised 2026-09-11, expected 2026-09-11, from Shed (4000 l)

      No wood is left to sell.

      """
    expect run_command(all_files) == CommandResult { stdout }
  })
}

test "a split may skip a stack, and a customer is named as in the order placed first"
    with scenarios {
  weather = weather_from_june([june, june, june])
  stacks = stacks_header + """
    A,birch,2026-06-01,1000,18,
    B,birch,2026-06-01,1000,18,
    C,birch,2026-06-01,3000,18,
    D,alder,2026-06-03,667,18,
    """
  orders = orders_header + """
    MARI,2026-06-03,alder,1000,loose,20.0,
    Mari,2026-06-01,birch,4000,stacked,20.0,
    Jaan,2026-06-02,birch,1000,stacked,20.0,
    """
  with_files(weather, stacks, orders, () => {
    stdout = """
      Orders that differ from 2026-06-01 to 2026-06-03: 3 of 3

      Mari
        Ordered 2026-06-01, 4000 l of stacked birch at up to 20.0%: dates and stacks differ
          old: refused
          new: promised 2026-06-01, delivered 2026-06-01, from A (1000 l) and C (3000 l)
        Ordered 2026-06-03, 1000 l of loose alder at up to 20.0%: dates and stacks differ
          old: refused
          new: promised 2026-06-03, delivered 2026-06-03, from D (667 l)

      Jaan
        Ordered 2026-06-02, 1000 l of stacked birch at up to 20.0%: stacks differ
          old: promised 2026-06-02, delivered 2026-06-02, from A (1000 l)
          new: promised 2026-06-02, delivered 2026-06-02, from B (1000 l)

      No wood is left to sell.

      """
    expect run_command(all_files) == CommandResult { stdout }
  })
}

test "the journal tells each change, ahead of the same report" with scenarios {
  weather = weather_by_month([april, may, june, july, august])
  stacks = stacks_header + open_and_shed
  orders = orders_header + "Mari,2026-04-02,birch,3000,loose,20,2026-08-15"
  with_files(weather, stacks, orders, () => {
    journal = """
      2026-04-01 Open is built: 5000 l of birch at 45.0%
      2026-04-01 Shed is built: 5000 l of birch at 45.0%
      2026-04-02 Mari, 3000 l of loose birch at up to 20.0%
          old: promised 2026-08-15, expected 2026-08-15, from Open (2100 l)
          new: promised 2026-08-15, expected 2026-08-15, from Open (2000 l)
      2026-05-01 Shed is moved under cover
      2026-08-15 Mari, 3000 l of loose birch at up to 20.0%
          old: promised 2026-08-15, delivered 2026-08-15, from Open (2100 l)
          new: promised 2026-08-15, delivered 2026-08-15, from Open (2000 l)
      """
    stdout = "{journal}\n\n{run_command(all_files).stdout}"
    expect run_command("--journal {all_files}") == CommandResult { stdout }
  })
}

test "a journal with nothing to tell still ends with its blank line" with scenarios {
  weather = weather_from_june([june, june])
  stacks = stacks_header
  orders = orders_header
  with_files(weather, stacks, orders, () => {
    stdout = """

      Orders that differ from 2026-06-01 to 2026-06-02: 0 of 0

      No wood is left to sell.

      """
    expect run_command("--journal {all_files}") == CommandResult { stdout }
  })
}
