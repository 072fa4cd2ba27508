// What a cancellation frees, and who gets that wood.
import server/scenarios { CommandResult, run_command }
import /src/main { all_files, with_files }
import /src/samples { downpour, june, orders_header_with, stacks_header, weather_from_june }

test "a cancellation frees wood that day, and changes nothing once it's delivered or refused"
    with scenarios {
  weather = weather_from_june([june, june, june, june, june, june])
  stacks = stacks_header + "B1,birch,2026-06-01,6000,18,2026-06-01"
  orders = orders_header_with("cancelled") + """
    Mari,2026-06-01,birch,6000,loose,20.0,2026-06-03,2026-06-03
    Jaan,2026-06-01,birch,1000,stacked,20.0,2026-06-02,2026-06-03
    Peeter,2026-06-01,birch,9000,stacked,20.0,,2026-06-02
    Kadri,2026-06-01,birch,1000,stacked,20.0,2026-09-01,2026-06-02
    Liis,2026-06-03,birch,5000,stacked,20.0,2026-06-05,
    """
  with_files(weather, stacks, orders, () => {
    stdout = """
      2026-06-01 B1 is built: 6000 l of birch at 18.0%
      2026-06-01 B1 is moved under cover
      2026-06-01 Mari, 6000 l of loose birch at up to 20.0%
          old: promised 2026-06-03, expected 2026-06-03, from B1 (4200 l)
          new: promised 2026-06-03, expected 2026-06-03, from B1 (4000 l)
      2026-06-01 Jaan, 1000 l of stacked birch at up to 20.0%
          old: promised 2026-06-02, expected 2026-06-02, from B1 (1000 l)
          new: promised 2026-06-02, expected 2026-06-02, from B1 (1000 l)
      2026-06-01 Peeter, 9000 l of stacked birch at up to 20.0%
          old: refused
          new: refused
      2026-06-01 Kadri, 1000 l of stacked birch at up to 20.0%
          old: refused
          new: promised 2026-09-01, expected 2026-09-01, from B1 (1000 l)
      2026-06-02 Jaan, 1000 l of stacked birch at up to 20.0%
          old: promised 2026-06-02, delivered 2026-06-02, from B1 (1000 l)
          new: promised 2026-06-02, delivered 2026-06-02, from B1 (1000 l)
      2026-06-02 Kadri, 1000 l of stacked birch at up to 20.0%
          old: refused
          new: promised 2026-09-01, cancelled 2026-06-02
      2026-06-03 Mari, 6000 l of loose birch at up to 20.0%
          old: promised 2026-06-03, cancelled 2026-06-03
          new: promised 2026-06-03, cancelled 2026-06-03
      2026-06-03 Liis, 5000 l of stacked birch at up to 20.0%
          old: promised 2026-06-05, expected 2026-06-05, from B1 (5000 l)
          new: promised 2026-06-05, expected 2026-06-05, from B1 (5000 l)
      2026-06-05 Liis, 5000 l of stacked birch at up to 20.0%
          old: promised 2026-06-05, delivered 2026-06-05, from B1 (5000 l)
          new: promised 2026-06-05, delivered 2026-06-05, from B1 (5000 l)

      Orders that differ from 2026-06-01 to 2026-06-06: 1 of 5

      Kadri
        Ordered 2026-06-01, 1000 l of stacked birch at up to 20.0%: dates differ
          old: refused
          new: promised 2026-09-01, cancelled 2026-06-02

      No wood is left to sell.

      """
    expect run_command("--journal {all_files}") == CommandResult { stdout }
  })
}

test "cancelled wood goes to a delayed order, then the list, and then a new order" with scenarios {
  weather = weather_from_june([june, downpour, june, june, june, june])
  stacks = stacks_header + """
    Shed,birch,2026-06-01,4000,17,2026-06-01
    Open,birch,2026-06-01,2000,20,
    """
  orders = orders_header_with("wait_until,cancelled") + """
    Kadri,2026-06-01,birch,4000,stacked,20.0,2026-09-01,,2026-06-04
    Mari,2026-06-01,birch,2000,stacked,20.0,2026-06-04,,
    Jaan,2026-06-02,birch,2000,stacked,20.0,,2026-06-30,
    Liis,2026-06-04,birch,2000,stacked,20.0,,,
    """
  with_files(weather, stacks, orders, () => {
    stdout = """
      2026-06-01 Shed is built: 4000 l of birch at 17.0%
      2026-06-01 Shed is moved under cover
      2026-06-01 Open is built: 2000 l of birch at 20.0%
      2026-06-01 Kadri, 4000 l of stacked birch at up to 20.0%
          old: promised 2026-09-01, expected 2026-09-01, from Shed (4000 l)
          new: promised 2026-09-01, expected 2026-09-01, from Shed (4000 l)
      2026-06-01 Mari, 2000 l of stacked birch at up to 20.0%
          old: promised 2026-06-04, expected 2026-06-04, from Open (2000 l)
          new: promised 2026-06-04, expected 2026-06-04, from Open (2000 l)
      2026-06-02 Jaan, 2000 l of stacked birch at up to 20.0%
          old: refused
          new: on the waiting list until 2026-06-30
      2026-06-03 Mari, 2000 l of stacked birch at up to 20.0%
          old: promised 2026-06-04, expected 2026-06-04, from Open (2000 l)
          new: promised 2026-06-04, expected 2026-06-09, from Open (2000 l)
      2026-06-04 Kadri, 4000 l of stacked birch at up to 20.0%
          old: promised 2026-09-01, cancelled 2026-06-04
          new: promised 2026-09-01, cancelled 2026-06-04
      2026-06-04 Mari, 2000 l of stacked birch at up to 20.0%
          old: promised 2026-06-04, waiting with no date, from Open (2000 l)
          new: promised 2026-06-04, delivered 2026-06-04, from Shed (2000 l)
      2026-06-04 Jaan, 2000 l of stacked birch at up to 20.0%
          old: refused
          new: promised 2026-06-04, delivered 2026-06-04, from Shed (2000 l)
      2026-06-04 Liis, 2000 l of stacked birch at up to 20.0%
          old: promised 2026-06-04, delivered 2026-06-04, from Shed (2000 l)
          new: promised 2026-06-09, expected 2026-06-09, from Open (2000 l)

      Orders that differ from 2026-06-01 to 2026-06-06: 3 of 4

      Mari
        Ordered 2026-06-01, 2000 l of stacked birch at up to 20.0%: dates and stacks differ
          old: promised 2026-06-04, waiting with no date, from Open (2000 l)
          new: promised 2026-06-04, delivered 2026-06-04, from Shed (2000 l)

      Jaan
        Ordered 2026-06-02, 2000 l of stacked birch at up to 20.0%: dates and stacks differ
          old: refused
          new: promised 2026-06-04, delivered 2026-06-04, from Shed (2000 l)

      Liis
        Ordered 2026-06-04, 2000 l of stacked birch at up to 20.0%: dates and stacks differ
          old: promised 2026-06-04, delivered 2026-06-04, from Shed (2000 l)
          new: promised 2026-06-09, expected 2026-06-09, from Open (2000 l)

      No wood is left to sell.

      """
    expect run_command("--journal {all_files}") == CommandResult { stdout }
  })
}
