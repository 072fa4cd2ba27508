// The waiting list, and its part of the report.
import server/scenarios { CommandResult, run_command }
import /src/main { all_files, with_files }
import /src/samples { june, orders_header_with, stacks_header, weather_from_june }

test "a listed order gets a new stack ahead of that day's orders" with scenarios {
  weather = weather_from_june([june, june, june, june, june])
  stacks = stacks_header + "B1,birch,2026-06-03,5000,18,2026-06-03"
  orders = orders_header_with("wait_until") + """
    Mari,2026-06-01,birch,6000,loose,20.0,,2026-06-30
    Peeter,2026-06-01,birch,1000,stacked,20.0,,
    Jaan,2026-06-03,birch,4000,stacked,20.0,,
    """
  with_files(weather, stacks, orders, () => {
    stdout = """
      2026-06-01 Mari, 6000 l of loose birch at up to 20.0%
          old: refused
          new: on the waiting list until 2026-06-30
      2026-06-01 Peeter, 1000 l of stacked birch at up to 20.0%
          old: refused
          new: refused
      2026-06-03 B1 is built: 5000 l of birch at 18.0%
      2026-06-03 B1 is moved under cover
      2026-06-03 Mari, 6000 l of loose birch at up to 20.0%
          old: refused
          new: promised 2026-06-03, delivered 2026-06-03, from B1 (4000 l)
      2026-06-03 Jaan, 4000 l of stacked birch at up to 20.0%
          old: promised 2026-06-03, delivered 2026-06-03, from B1 (4000 l)
          new: refused

      Orders that differ from 2026-06-01 to 2026-06-05: 2 of 3

      Mari
        Ordered 2026-06-01, 6000 l of loose birch at up to 20.0%: dates and stacks differ
          old: refused
          new: promised 2026-06-03, delivered 2026-06-03, from B1 (4000 l)

      Jaan
        Ordered 2026-06-03, 4000 l of stacked birch at up to 20.0%: dates and stacks differ
          old: promised 2026-06-03, delivered 2026-06-03, from B1 (4000 l)
          new: refused

      Left to sell:
        B1: 1000 l of birch stacked, or 1500 l loose

      """
    expect run_command("--journal {all_files}") == CommandResult { stdout }
  })
}

test "the list is tried in the order placed, up to each order's last day, and the rest are reported"
    with scenarios {
  weather = weather_from_june([june, june, june, june, june, june])
  stacks = stacks_header + "B1,birch,2026-06-04,5000,18,2026-06-04"
  orders = orders_header_with("wait_until") + """
    Aino,2026-06-01,birch,1000,stacked,20.0,,2026-06-03
    Saun,2026-06-01,birch,8000,stacked,20.0,,2026-08-31
    Mari,2026-06-02,birch,3000,stacked,20.0,2026-09-01,2026-06-04
    Jaan,2026-06-02,birch,3000,stacked,20.0,,2026-06-06
    Liis,2026-06-03,birch,1500,loose,20.0,,2026-06-07
    Ülo,2026-06-03,alder,500,stacked,20.0,,2026-06-07
    """
  with_files(weather, stacks, orders, () => {
    stdout = """
      Orders that differ from 2026-06-01 to 2026-06-06: 2 of 6

      Mari
        Ordered 2026-06-02, 3000 l of stacked birch at up to 20.0%: dates and stacks differ
          old: refused
          new: promised 2026-09-01, expected 2026-09-01, from B1 (3000 l)

      Liis
        Ordered 2026-06-03, 1500 l of loose birch at up to 20.0%: dates and stacks differ
          old: refused
          new: promised 2026-06-04, delivered 2026-06-04, from B1 (1000 l)

      Still on the waiting list:
        Saun, 8000 l of stacked birch at up to 20.0%: ordered 2026-06-01, waits until 2026-08-31
        Ülo, 500 l of stacked alder at up to 20.0%: ordered 2026-06-03, waits until 2026-06-07

      Left to sell:
        B1: 1000 l of birch stacked, or 1500 l loose

      """
    expect run_command(all_files) == CommandResult { stdout }
  })
}

test "a roof or a day's more forecast can promise a listed order, unless it's cancelled"
    with scenarios {
  weather = weather_from_june([june, june, june, june, june])
  stacks = stacks_header + """
    B1,birch,2026-06-01,3000,18,2026-06-01
    A1,alder,2026-06-01,3000,30,2026-06-03
    """
  orders = orders_header_with("wait_until,cancelled") + """
    Mari,2026-06-01,birch,2000,stacked,22.0,2027-06-05,2026-06-30,
    Jaan,2026-06-01,alder,3000,stacked,15.5,,2026-06-30,2026-06-03
    Liis,2026-06-02,alder,3000,stacked,15.5,,2026-06-30,
    """
  with_files(weather, stacks, orders, () => {
    stdout = """
      2026-06-01 B1 is built: 3000 l of birch at 18.0%
      2026-06-01 B1 is moved under cover
      2026-06-01 A1 is built: 3000 l of alder at 30.0%
      2026-06-01 Mari, 2000 l of stacked birch at up to 22.0%
          old: refused
          new: on the waiting list until 2026-06-30
      2026-06-01 Jaan, 3000 l of stacked alder at up to 15.5%
          old: refused
          new: on the waiting list until 2026-06-30
      2026-06-02 Liis, 3000 l of stacked alder at up to 15.5%
          old: refused
          new: on the waiting list until 2026-06-30
      2026-06-03 A1 is moved under cover
      2026-06-03 Jaan, 3000 l of stacked alder at up to 15.5%
          old: refused
          new: left the waiting list 2026-06-03
      2026-06-03 Liis, 3000 l of stacked alder at up to 15.5%
          old: refused
          new: promised 2027-04-24, expected 2027-04-24, from A1 (3000 l)
      2026-06-04 Mari, 2000 l of stacked birch at up to 22.0%
          old: refused
          new: promised 2027-06-05, expected 2027-06-05, from B1 (2000 l)

      Orders that differ from 2026-06-01 to 2026-06-05: 2 of 3

      Mari
        Ordered 2026-06-01, 2000 l of stacked birch at up to 22.0%: dates and stacks differ
          old: refused
          new: promised 2027-06-05, expected 2027-06-05, from B1 (2000 l)

      Liis
        Ordered 2026-06-02, 3000 l of stacked alder at up to 15.5%: dates and stacks differ
          old: refused
          new: promised 2027-04-24, expected 2027-04-24, from A1 (3000 l)

      Left to sell:
        B1: 1000 l of birch stacked, or 1500 l loose

      """
    expect run_command("--journal {all_files}") == CommandResult { stdout }
  })
}

test "the report tells of an order that only the old module took, and that left the list"
    with scenarios {
  weather = weather_from_june([june, june, june, june])
  stacks = stacks_header + "B1,birch,2026-06-01,1000,18,2026-06-01"
  orders = orders_header_with("wait_until,cancelled") + """
    Mari,2026-06-01,birch,1500,loose,20,2026-09-01,,2026-06-04
    Jaan,2026-06-01,birch,1000,stacked,20,2026-09-01,2026-06-02,2026-06-03
    "Ülo\nSaar",2026-06-02,alder,1,loose,20,,2026-06-05,
    """
  with_files(weather, stacks, orders, () => {
    stdout = """
      Orders that differ from 2026-06-01 to 2026-06-04: 2 of 3

      Mari
        Ordered 2026-06-01, 1500 l of loose birch at up to 20.0%: dates differ
          old: refused
          new: promised 2026-09-01, cancelled 2026-06-04

      Jaan
        Ordered 2026-06-01, 1000 l of stacked birch at up to 20.0%: dates differ
          old: promised 2026-09-01, cancelled 2026-06-03
          new: left the waiting list 2026-06-02

      Still on the waiting list:
        Ülo\u{fffd}Saar, 1 l of loose alder at up to 20.0%: ordered 2026-06-02, waits until 2026-06-05

      Left to sell:
        B1: 1000 l of birch stacked, or 1500 l loose

      """
    expect run_command(all_files) == CommandResult { stdout }
  })
}
