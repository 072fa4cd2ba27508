// These tests run the real main, and the real Python module, on a simulated machine.
import server/scenarios { CommandResult, run_command, start_command }
import ./old_yard { Legacy }
import ./samples {
  april, august, cloudburst, downpour, dry_stack, july, june, mari_and_ulo, may, open_and_shed,
  orders_header, orders_header_with, september, stacks_header, weather_by_month, weather_from_june,
  weather_header, wet,
}

const all_files = "weather stacks orders"

// Runs a scene on a machine that has the command, and these three files.
fn with_files(weather: Str, stacks: Str, orders: Str, scene: fn()) {
  files: [(Str, [u8])] = [
    ("weather", weather.bytes),
    ("stacks", stacks.bytes),
    ("orders", orders.bytes),
  ]
  scenarios.run(main, autostart: false, files: files, scene)
}

test "nobody is listed when the books agree" with scenarios {
  weather = weather_by_month([april, may, june, july, august])
  stacks = stacks_header + open_and_shed
  orders = orders_header + mari_and_ulo
  with_files(weather, stacks, orders, () => {
    stdout = """
      Orders that differ from 2026-04-01 to 2026-08-31: 0 of 2

      Left to sell:
        Open: 1333 l of birch stacked, or 1999 l loose
        Shed: 5000 l of birch stacked, or 7500 l loose

      """
    expect run_command(all_files) == CommandResult { stdout }
  })
}

test "a wet July lists the customer who was moved, and not the other" with scenarios {
  weather = weather_by_month([april, may, june, wet, august])
  stacks = stacks_header + open_and_shed
  orders = orders_header + mari_and_ulo
  with_files(weather, stacks, orders, () => {
    stdout = """
      Orders that differ from 2026-04-01 to 2026-08-31: 1 of 2

      Mari
        Ordered 2026-04-02, 3000 l of stacked birch at up to 20.0%: dates and stacks differ
          old: promised 2026-08-15, waiting with no date, from Open (3000 l)
          new: promised 2026-08-15, delivered 2026-08-15, from Shed (3000 l)

      Left to sell:
        Open: 4333 l of birch stacked, or 6499 l loose
        Shed: 2000 l of birch stacked, or 3000 l loose

      """
    expect run_command(all_files) == CommandResult { stdout }
  })
}

test "a customer's orders are listed together, and a name can't forge a line" with scenarios {
  weather = weather_by_month([april, may, june, july, august])
  stacks = stacks_header + open_and_shed
  orders = orders_header + """
    "Mari\nTamm",2026-04-02,birch,6000,stacked,30,2026-09-10
    "MARI\nTAMM",2026-04-03,birch,6000,loose,30,2026-09-11
    """
  with_files(weather, stacks, orders, () => {
    stdout = """
      Orders that differ from 2026-04-01 to 2026-08-31: 2 of 2

      Mari\u{fffd}Tamm
        Ordered 2026-04-02, 6000 l of stacked birch at up to 30.0%: dates and stacks differ
          old: refused
          new: promised 2026-09-10, expected 2026-09-10, from Open (5000 l) and Shed (1000 l)
        Ordered 2026-04-03, 6000 l of loose birch at up to 30.0%: stacks differ
          old: promised 2026-09-11, expected 2026-09-11, from Open (4200 l)
          new: promised 2026-09-11, expected 2026-09-11, from Shed (4000 l)

      No wood is left to sell.

      """
    expect run_command(all_files) == CommandResult { stdout }
  })
}

test "the journal tells each change, ahead of the same report" with scenarios {
  weather = weather_by_month([april, may, june, july, august])
  stacks = stacks_header + open_and_shed
  orders = orders_header + "Mari,2026-04-02,birch,3000,loose,20,2026-08-15"
  with_files(weather, stacks, orders, () => {
    journal = """
      2026-04-01 Open is built: 5000 l of birch at 45.0%
      2026-04-01 Shed is built: 5000 l of birch at 45.0%
      2026-04-02 Mari, 3000 l of loose birch at up to 20.0%
          old: promised 2026-08-15, expected 2026-08-15, from Open (2100 l)
          new: promised 2026-08-15, expected 2026-08-15, from Open (2000 l)
      2026-05-01 Shed is moved under cover
      2026-08-15 Mari, 3000 l of loose birch at up to 20.0%
          old: promised 2026-08-15, delivered 2026-08-15, from Open (2100 l)
          new: promised 2026-08-15, delivered 2026-08-15, from Open (2000 l)
      """
    stdout = "{journal}\n\n{run_command(all_files).stdout}"
    expect run_command("--journal {all_files}") == CommandResult { stdout }
  })
}

test "bad input exits with 2, and says where" with scenarios {
  weather = weather_by_month([april, may, june, july, august])
  stacks = stacks_header + open_and_shed
  orders = orders_header + "Mari,2026-04-02,birch,0,loose,20,"
  with_files(weather, stacks, orders, () => {
    expect run_command(all_files) == CommandResult {
      exit_code: 2,
      stderr: "firewood: the orders file: line 2: liters: must be at least 1\n",
    }

    expect run_command("weather stacks x")
      == CommandResult { exit_code: 2, stderr: "firewood: \"x\": no such file or folder\n" }
    expect run_command("weather").exit_code == 2
  })
}

test "a failure in Python exits with 1, and prints no report" with scenarios {
  weather = weather_by_month([april, may, june, july, august])
  stacks = stacks_header + open_and_shed
  orders = orders_header + mari_and_ulo
  with_files(weather, stacks, orders, () => {
    Legacy.forecast.answer_next(glue.LibraryError { message: "oops" })
    expect run_command(all_files)
      == CommandResult { exit_code: 1, stderr: "firewood: the Python module failed: oops\n" }
  })
}

test "lost output exits with 3" with scenarios {
  weather = weather_by_month([april, may, june, july, august])
  stacks = stacks_header + open_and_shed
  orders = orders_header + mari_and_ulo
  with_files(weather, stacks, orders, () => {
    process = start_command(all_files)
    process.close_output()
    expect process.wait_for_exit(1m) == 3
  })
}

test "a cancellation frees wood that day, and changes nothing once it's delivered or refused"
    with scenarios {
  weather = weather_from_june([june, june, june, june, june, june])
  stacks = stacks_header + "B1,birch,2026-06-01,6000,18,2026-06-01"
  orders = orders_header_with("cancelled") + """
    Mari,2026-06-01,birch,6000,loose,20.0,2026-06-03,2026-06-03
    Jaan,2026-06-01,birch,1000,stacked,20.0,2026-06-02,2026-06-03
    Peeter,2026-06-01,birch,9000,stacked,20.0,,2026-06-02
    Kadri,2026-06-01,birch,1000,stacked,20.0,2026-09-01,2026-06-02
    Liis,2026-06-03,birch,5000,stacked,20.0,2026-06-05,
    """
  with_files(weather, stacks, orders, () => {
    stdout = """
      2026-06-01 B1 is built: 6000 l of birch at 18.0%
      2026-06-01 B1 is moved under cover
      2026-06-01 Mari, 6000 l of loose birch at up to 20.0%
          old: promised 2026-06-03, expected 2026-06-03, from B1 (4200 l)
          new: promised 2026-06-03, expected 2026-06-03, from B1 (4000 l)
      2026-06-01 Jaan, 1000 l of stacked birch at up to 20.0%
          old: promised 2026-06-02, expected 2026-06-02, from B1 (1000 l)
          new: promised 2026-06-02, expected 2026-06-02, from B1 (1000 l)
      2026-06-01 Peeter, 9000 l of stacked birch at up to 20.0%
          old: refused
          new: refused
      2026-06-01 Kadri, 1000 l of stacked birch at up to 20.0%
          old: refused
          new: promised 2026-09-01, expected 2026-09-01, from B1 (1000 l)
      2026-06-02 Jaan, 1000 l of stacked birch at up to 20.0%
          old: promised 2026-06-02, delivered 2026-06-02, from B1 (1000 l)
          new: promised 2026-06-02, delivered 2026-06-02, from B1 (1000 l)
      2026-06-02 Kadri, 1000 l of stacked birch at up to 20.0%
          old: refused
          new: promised 2026-09-01, cancelled 2026-06-02
      2026-06-03 Mari, 6000 l of loose birch at up to 20.0%
          old: promised 2026-06-03, cancelled 2026-06-03
          new: promised 2026-06-03, cancelled 2026-06-03
      2026-06-03 Liis, 5000 l of stacked birch at up to 20.0%
          old: promised 2026-06-05, expected 2026-06-05, from B1 (5000 l)
          new: promised 2026-06-05, expected 2026-06-05, from B1 (5000 l)
      2026-06-05 Liis, 5000 l of stacked birch at up to 20.0%
          old: promised 2026-06-05, delivered 2026-06-05, from B1 (5000 l)
          new: promised 2026-06-05, delivered 2026-06-05, from B1 (5000 l)

      Orders that differ from 2026-06-01 to 2026-06-06: 1 of 5

      Kadri
        Ordered 2026-06-01, 1000 l of stacked birch at up to 20.0%: dates differ
          old: refused
          new: promised 2026-09-01, cancelled 2026-06-02

      No wood is left to sell.

      """
    expect run_command("--journal {all_files}") == CommandResult { stdout }
  })
}

test "a cancellation after the season is bad input" with scenarios {
  weather = weather_from_june([june, june, june])
  stacks = stacks_header + "B1,birch,2026-06-01,3000,18,2026-06-01"
  orders = orders_header_with("cancelled")
    + "Mari,2026-06-02,birch,1000,stacked,20.0,2026-06-30,2026-06-04"
  with_files(weather, stacks, orders, () => {
    stderr = "firewood: the orders file: line 2: cancelled: 2026-06-04 is outside the weather's days, 2026-06-01 to 2026-06-03\n"
    expect run_command(all_files) == CommandResult { exit_code: 2, stderr }
  })
}

test "a listed order gets a new stack ahead of that day's orders" with scenarios {
  weather = weather_from_june([june, june, june, june, june])
  stacks = stacks_header + "B1,birch,2026-06-03,5000,18,2026-06-03"
  orders = orders_header_with("wait_until") + """
    Mari,2026-06-01,birch,6000,loose,20.0,,2026-06-30
    Peeter,2026-06-01,birch,1000,stacked,20.0,,
    Jaan,2026-06-03,birch,4000,stacked,20.0,,
    """
  with_files(weather, stacks, orders, () => {
    stdout = """
      2026-06-01 Mari, 6000 l of loose birch at up to 20.0%
          old: refused
          new: on the waiting list until 2026-06-30
      2026-06-01 Peeter, 1000 l of stacked birch at up to 20.0%
          old: refused
          new: refused
      2026-06-03 B1 is built: 5000 l of birch at 18.0%
      2026-06-03 B1 is moved under cover
      2026-06-03 Mari, 6000 l of loose birch at up to 20.0%
          old: refused
          new: promised 2026-06-03, delivered 2026-06-03, from B1 (4000 l)
      2026-06-03 Jaan, 4000 l of stacked birch at up to 20.0%
          old: promised 2026-06-03, delivered 2026-06-03, from B1 (4000 l)
          new: refused

      Orders that differ from 2026-06-01 to 2026-06-05: 2 of 3

      Mari
        Ordered 2026-06-01, 6000 l of loose birch at up to 20.0%: dates and stacks differ
          old: refused
          new: promised 2026-06-03, delivered 2026-06-03, from B1 (4000 l)

      Jaan
        Ordered 2026-06-03, 4000 l of stacked birch at up to 20.0%: dates and stacks differ
          old: promised 2026-06-03, delivered 2026-06-03, from B1 (4000 l)
          new: refused

      Left to sell:
        B1: 1000 l of birch stacked, or 1500 l loose

      """
    expect run_command("--journal {all_files}") == CommandResult { stdout }
  })
}

test "the list is tried in the order placed, up to each order's last day, and the rest are reported"
    with scenarios {
  weather = weather_from_june([june, june, june, june, june, june])
  stacks = stacks_header + "B1,birch,2026-06-04,5000,18,2026-06-04"
  orders = orders_header_with("wait_until") + """
    Aino,2026-06-01,birch,1000,stacked,20.0,,2026-06-03
    Saun,2026-06-01,birch,8000,stacked,20.0,,2026-08-31
    Mari,2026-06-02,birch,3000,stacked,20.0,2026-09-01,2026-06-04
    Jaan,2026-06-02,birch,3000,stacked,20.0,,2026-06-06
    Liis,2026-06-03,birch,1500,loose,20.0,,2026-06-07
    Ülo,2026-06-03,alder,500,stacked,20.0,,2026-06-07
    """
  with_files(weather, stacks, orders, () => {
    stdout = """
      Orders that differ from 2026-06-01 to 2026-06-06: 2 of 6

      Mari
        Ordered 2026-06-02, 3000 l of stacked birch at up to 20.0%: dates and stacks differ
          old: refused
          new: promised 2026-09-01, expected 2026-09-01, from B1 (3000 l)

      Liis
        Ordered 2026-06-03, 1500 l of loose birch at up to 20.0%: dates and stacks differ
          old: refused
          new: promised 2026-06-04, delivered 2026-06-04, from B1 (1000 l)

      Still on the waiting list:
        Saun, 8000 l of stacked birch at up to 20.0%: ordered 2026-06-01, waits until 2026-08-31
        Ülo, 500 l of stacked alder at up to 20.0%: ordered 2026-06-03, waits until 2026-06-07

      Left to sell:
        B1: 1000 l of birch stacked, or 1500 l loose

      """
    expect run_command(all_files) == CommandResult { stdout }
  })
}

test "an order can't wait until the day that it's placed" with scenarios {
  weather = weather_from_june([june, june, june])
  stacks = stacks_header + "B1,birch,2026-06-01,3000,18,2026-06-01"
  orders = orders_header_with("wait_until") + "Mari,2026-06-02,birch,1000,stacked,20.0,,2026-06-02"
  with_files(weather, stacks, orders, () => {
    stderr = "firewood: the orders file: line 2: wait_until: must be later than placed\n"
    expect run_command(all_files) == CommandResult { exit_code: 2, stderr }
  })
}

test "cancelled wood goes to a delayed order, then the list, and then a new order" with scenarios {
  weather = weather_from_june([june, downpour, june, june, june, june])
  stacks = stacks_header + """
    Shed,birch,2026-06-01,4000,17,2026-06-01
    Open,birch,2026-06-01,2000,20,
    """
  orders = orders_header_with("wait_until,cancelled") + """
    Kadri,2026-06-01,birch,4000,stacked,20.0,2026-09-01,,2026-06-04
    Mari,2026-06-01,birch,2000,stacked,20.0,2026-06-04,,
    Jaan,2026-06-02,birch,2000,stacked,20.0,,2026-06-30,
    Liis,2026-06-04,birch,2000,stacked,20.0,,,
    """
  with_files(weather, stacks, orders, () => {
    stdout = """
      2026-06-01 Shed is built: 4000 l of birch at 17.0%
      2026-06-01 Shed is moved under cover
      2026-06-01 Open is built: 2000 l of birch at 20.0%
      2026-06-01 Kadri, 4000 l of stacked birch at up to 20.0%
          old: promised 2026-09-01, expected 2026-09-01, from Shed (4000 l)
          new: promised 2026-09-01, expected 2026-09-01, from Shed (4000 l)
      2026-06-01 Mari, 2000 l of stacked birch at up to 20.0%
          old: promised 2026-06-04, expected 2026-06-04, from Open (2000 l)
          new: promised 2026-06-04, expected 2026-06-04, from Open (2000 l)
      2026-06-02 Jaan, 2000 l of stacked birch at up to 20.0%
          old: refused
          new: on the waiting list until 2026-06-30
      2026-06-03 Mari, 2000 l of stacked birch at up to 20.0%
          old: promised 2026-06-04, expected 2026-06-04, from Open (2000 l)
          new: promised 2026-06-04, expected 2026-06-09, from Open (2000 l)
      2026-06-04 Kadri, 4000 l of stacked birch at up to 20.0%
          old: promised 2026-09-01, cancelled 2026-06-04
          new: promised 2026-09-01, cancelled 2026-06-04
      2026-06-04 Mari, 2000 l of stacked birch at up to 20.0%
          old: promised 2026-06-04, waiting with no date, from Open (2000 l)
          new: promised 2026-06-04, delivered 2026-06-04, from Shed (2000 l)
      2026-06-04 Jaan, 2000 l of stacked birch at up to 20.0%
          old: refused
          new: promised 2026-06-04, delivered 2026-06-04, from Shed (2000 l)
      2026-06-04 Liis, 2000 l of stacked birch at up to 20.0%
          old: promised 2026-06-04, delivered 2026-06-04, from Shed (2000 l)
          new: promised 2026-06-09, expected 2026-06-09, from Open (2000 l)

      Orders that differ from 2026-06-01 to 2026-06-06: 3 of 4

      Mari
        Ordered 2026-06-01, 2000 l of stacked birch at up to 20.0%: dates and stacks differ
          old: promised 2026-06-04, waiting with no date, from Open (2000 l)
          new: promised 2026-06-04, delivered 2026-06-04, from Shed (2000 l)

      Jaan
        Ordered 2026-06-02, 2000 l of stacked birch at up to 20.0%: dates and stacks differ
          old: refused
          new: promised 2026-06-04, delivered 2026-06-04, from Shed (2000 l)

      Liis
        Ordered 2026-06-04, 2000 l of stacked birch at up to 20.0%: dates and stacks differ
          old: promised 2026-06-04, delivered 2026-06-04, from Shed (2000 l)
          new: promised 2026-06-09, expected 2026-06-09, from Open (2000 l)

      No wood is left to sell.

      """
    expect run_command("--journal {all_files}") == CommandResult { stdout }
  })
}

test "an order from the list can't move one that was placed later but promised first"
    with scenarios {
  weather = weather_from_june([june, june, june, downpour, june, june])
  stacks = stacks_header + """
    Shed,birch,2026-06-01,3000,17,2026-06-01
    Open,birch,2026-06-03,3000,20,
    Roof,birch,2026-06-03,2000,17,2026-06-03
    """
  orders = orders_header_with("wait_until") + """
    Mari,2026-06-01,birch,5000,stacked,20.0,2026-06-06,2026-06-04
    Jaan,2026-06-02,birch,3000,stacked,20.0,2026-09-01,
    """
  with_files(weather, stacks, orders, () => {
    stdout = """
      2026-06-01 Shed is built: 3000 l of birch at 17.0%
      2026-06-01 Shed is moved under cover
      2026-06-01 Mari, 5000 l of stacked birch at up to 20.0%
          old: refused
          new: on the waiting list until 2026-06-04
      2026-06-02 Jaan, 3000 l of stacked birch at up to 20.0%
          old: promised 2026-09-01, expected 2026-09-01, from Shed (3000 l)
          new: promised 2026-09-01, expected 2026-09-01, from Shed (3000 l)
      2026-06-03 Open is built: 3000 l of birch at 20.0%
      2026-06-03 Roof is built: 2000 l of birch at 17.0%
      2026-06-03 Roof is moved under cover
      2026-06-03 Mari, 5000 l of stacked birch at up to 20.0%
          old: refused
          new: promised 2026-06-06, expected 2026-06-06, from Open (3000 l) and Roof (2000 l)
      2026-06-05 Mari, 5000 l of stacked birch at up to 20.0%
          old: refused
          new: promised 2026-06-06, expected 2026-06-11, from Open (3000 l) and Roof (2000 l)

      Orders that differ from 2026-06-01 to 2026-06-06: 1 of 2

      Mari
        Ordered 2026-06-01, 5000 l of stacked birch at up to 20.0%: dates and stacks differ
          old: refused
          new: promised 2026-06-06, expected 2026-06-11, from Open (3000 l) and Roof (2000 l)

      No wood is left to sell.

      """
    expect run_command("--journal {all_files}") == CommandResult { stdout }
  })
}

test "a roof or a day's more forecast can promise a listed order, unless it's cancelled"
    with scenarios {
  weather = weather_from_june([june, june, june, june, june])
  stacks = stacks_header + """
    B1,birch,2026-06-01,3000,18,2026-06-01
    A1,alder,2026-06-01,3000,30,2026-06-03
    """
  orders = orders_header_with("wait_until,cancelled") + """
    Mari,2026-06-01,birch,2000,stacked,22.0,2027-06-05,2026-06-30,
    Jaan,2026-06-01,alder,3000,stacked,15.5,,2026-06-30,2026-06-03
    Liis,2026-06-02,alder,3000,stacked,15.5,,2026-06-30,
    """
  with_files(weather, stacks, orders, () => {
    stdout = """
      2026-06-01 B1 is built: 3000 l of birch at 18.0%
      2026-06-01 B1 is moved under cover
      2026-06-01 A1 is built: 3000 l of alder at 30.0%
      2026-06-01 Mari, 2000 l of stacked birch at up to 22.0%
          old: refused
          new: on the waiting list until 2026-06-30
      2026-06-01 Jaan, 3000 l of stacked alder at up to 15.5%
          old: refused
          new: on the waiting list until 2026-06-30
      2026-06-02 Liis, 3000 l of stacked alder at up to 15.5%
          old: refused
          new: on the waiting list until 2026-06-30
      2026-06-03 A1 is moved under cover
      2026-06-03 Jaan, 3000 l of stacked alder at up to 15.5%
          old: refused
          new: left the waiting list 2026-06-03
      2026-06-03 Liis, 3000 l of stacked alder at up to 15.5%
          old: refused
          new: promised 2027-04-24, expected 2027-04-24, from A1 (3000 l)
      2026-06-04 Mari, 2000 l of stacked birch at up to 22.0%
          old: refused
          new: promised 2027-06-05, expected 2027-06-05, from B1 (2000 l)

      Orders that differ from 2026-06-01 to 2026-06-05: 2 of 3

      Mari
        Ordered 2026-06-01, 2000 l of stacked birch at up to 22.0%: dates and stacks differ
          old: refused
          new: promised 2027-06-05, expected 2027-06-05, from B1 (2000 l)

      Liis
        Ordered 2026-06-02, 3000 l of stacked alder at up to 15.5%: dates and stacks differ
          old: refused
          new: promised 2027-04-24, expected 2027-04-24, from A1 (3000 l)

      Left to sell:
        B1: 1000 l of birch stacked, or 1500 l loose

      """
    expect run_command("--journal {all_files}") == CommandResult { stdout }
  })
}

test "the report tells of an order that only the old module took, and that left the list"
    with scenarios {
  weather = weather_from_june([june, june, june, june])
  stacks = stacks_header + "B1,birch,2026-06-01,1000,18,2026-06-01"
  orders = orders_header_with("wait_until,cancelled") + """
    Mari,2026-06-01,birch,1500,loose,20,2026-09-01,,2026-06-04
    Jaan,2026-06-01,birch,1000,stacked,20,2026-09-01,2026-06-02,2026-06-03
    "Ülo\nSaar",2026-06-02,alder,1,loose,20,,2026-06-05,
    """
  with_files(weather, stacks, orders, () => {
    stdout = """
      Orders that differ from 2026-06-01 to 2026-06-04: 2 of 3

      Mari
        Ordered 2026-06-01, 1500 l of loose birch at up to 20.0%: dates differ
          old: refused
          new: promised 2026-09-01, cancelled 2026-06-04

      Jaan
        Ordered 2026-06-01, 1000 l of stacked birch at up to 20.0%: dates differ
          old: promised 2026-09-01, cancelled 2026-06-03
          new: left the waiting list 2026-06-02

      Still on the waiting list:
        Ülo\u{fffd}Saar, 1 l of loose alder at up to 20.0%: ordered 2026-06-02, waits until 2026-06-05

      Left to sell:
        B1: 1000 l of birch stacked, or 1500 l loose

      """
    expect run_command(all_files) == CommandResult { stdout }
  })
}

test "an order that's picked up goes out that day, and not again on its date" with scenarios {
  weather = weather_from_june([june, june, june, june, june, june])
  stacks = stacks_header + dry_stack
  orders = orders_header_with("pickup") + """
    Mari,2026-06-01,birch,6000,loose,20.0,2026-06-05,2026-06-03
    Jaan,2026-06-02,birch,2000,stacked,20.0,2026-09-01,
    """
  with_files(weather, stacks, orders, () => {
    stdout = """
      2026-06-01 B1 is built: 9000 l of birch at 18.0%
      2026-06-01 B1 is moved under cover
      2026-06-01 Mari, 6000 l of loose birch at up to 20.0%
          old: promised 2026-06-05, expected 2026-06-05, from B1 (4200 l)
          new: promised 2026-06-05, expected 2026-06-05, from B1 (4000 l)
      2026-06-02 Jaan, 2000 l of stacked birch at up to 20.0%
          old: promised 2026-09-01, expected 2026-09-01, from B1 (2000 l)
          new: promised 2026-09-01, expected 2026-09-01, from B1 (2000 l)
      2026-06-03 Mari, 6000 l of loose birch at up to 20.0%
          old: promised 2026-06-05, delivered 2026-06-03, from B1 (4200 l)
          new: promised 2026-06-05, delivered 2026-06-03, from B1 (4000 l)

      Orders that differ from 2026-06-01 to 2026-06-06: 0 of 2

      Left to sell:
        B1: 3000 l of birch stacked, or 4500 l loose

      """
    expect run_command("--journal {all_files}") == CommandResult { stdout }
  })
}

test "a pickup takes each book's own wood, and is compared like any delivery" with scenarios {
  weather = weather_from_june([june, june, june, june])
  stacks = stacks_header + """
    B1,birch,2026-06-01,3000,18,2026-06-01
    B2,birch,2026-06-01,3000,17,2026-06-01
    """
  orders = orders_header_with("pickup") + """
    Liis,2026-06-01,birch,5000,stacked,20.0,2026-09-01,2026-06-04
    Jaan,2026-06-02,birch,1000,stacked,20.0,2026-09-01,2026-06-03
    """
  with_files(weather, stacks, orders, () => {
    stdout = """
      Orders that differ from 2026-06-01 to 2026-06-04: 2 of 2

      Liis
        Ordered 2026-06-01, 5000 l of stacked birch at up to 20.0%: dates and stacks differ
          old: refused
          new: promised 2026-09-01, delivered 2026-06-04, from B1 (3000 l) and B2 (2000 l)

      Jaan
        Ordered 2026-06-02, 1000 l of stacked birch at up to 20.0%: stacks differ
          old: promised 2026-09-01, delivered 2026-06-03, from B1 (1000 l)
          new: promised 2026-09-01, delivered 2026-06-03, from B2 (1000 l)

      No wood is left to sell.

      """
    expect run_command(all_files) == CommandResult { stdout }
  })
}

test "a cancellation comes before that day's pickup, and no order goes out twice" with scenarios {
  weather = weather_from_june([june, june, june, june, june])
  stacks = stacks_header + dry_stack
  orders = orders_header_with("cancelled,pickup") + """
    Aino,2026-06-01,birch,1000,stacked,20.0,2026-06-03,,2026-06-03
    Peeter,2026-06-01,birch,1000,stacked,20.0,2026-06-02,,2026-06-04
    Mari,2026-06-01,birch,2000,stacked,20.0,2026-09-01,2026-06-04,2026-06-03
    Jaan,2026-06-01,birch,1500,stacked,20.0,2026-09-01,2026-06-03,2026-06-03
    Kadri,2026-06-01,birch,500,stacked,20.0,2026-09-01,2026-06-02,2026-06-05
    """
  with_files(weather, stacks, orders, () => {
    stdout = """
      2026-06-01 B1 is built: 9000 l of birch at 18.0%
      2026-06-01 B1 is moved under cover
      2026-06-01 Aino, 1000 l of stacked birch at up to 20.0%
          old: promised 2026-06-03, expected 2026-06-03, from B1 (1000 l)
          new: promised 2026-06-03, expected 2026-06-03, from B1 (1000 l)
      2026-06-01 Peeter, 1000 l of stacked birch at up to 20.0%
          old: promised 2026-06-02, expected 2026-06-02, from B1 (1000 l)
          new: promised 2026-06-02, expected 2026-06-02, from B1 (1000 l)
      2026-06-01 Mari, 2000 l of stacked birch at up to 20.0%
          old: promised 2026-09-01, expected 2026-09-01, from B1 (2000 l)
          new: promised 2026-09-01, expected 2026-09-01, from B1 (2000 l)
      2026-06-01 Jaan, 1500 l of stacked birch at up to 20.0%
          old: promised 2026-09-01, expected 2026-09-01, from B1 (1500 l)
          new: promised 2026-09-01, expected 2026-09-01, from B1 (1500 l)
      2026-06-01 Kadri, 500 l of stacked birch at up to 20.0%
          old: promised 2026-09-01, expected 2026-09-01, from B1 (500 l)
          new: promised 2026-09-01, expected 2026-09-01, from B1 (500 l)
      2026-06-02 Peeter, 1000 l of stacked birch at up to 20.0%
          old: promised 2026-06-02, delivered 2026-06-02, from B1 (1000 l)
          new: promised 2026-06-02, delivered 2026-06-02, from B1 (1000 l)
      2026-06-02 Kadri, 500 l of stacked birch at up to 20.0%
          old: promised 2026-09-01, cancelled 2026-06-02
          new: promised 2026-09-01, cancelled 2026-06-02
      2026-06-03 Aino, 1000 l of stacked birch at up to 20.0%
          old: promised 2026-06-03, delivered 2026-06-03, from B1 (1000 l)
          new: promised 2026-06-03, delivered 2026-06-03, from B1 (1000 l)
      2026-06-03 Mari, 2000 l of stacked birch at up to 20.0%
          old: promised 2026-09-01, delivered 2026-06-03, from B1 (2000 l)
          new: promised 2026-09-01, delivered 2026-06-03, from B1 (2000 l)
      2026-06-03 Jaan, 1500 l of stacked birch at up to 20.0%
          old: promised 2026-09-01, cancelled 2026-06-03
          new: promised 2026-09-01, cancelled 2026-06-03

      Orders that differ from 2026-06-01 to 2026-06-05: 0 of 5

      Left to sell:
        B1: 5000 l of birch stacked, or 7500 l loose

      """
    expect run_command("--journal {all_files}") == CommandResult { stdout }
  })
}

test "a listed order can be picked up on the day that it's promised, but not before"
    with scenarios {
  weather = weather_from_june([june, june, june, june, june])
  stacks = stacks_header + "A1,alder,2026-06-03,6000,18,2026-06-03"
  orders = orders_header_with("wait_until,pickup") + """
    Mari,2026-06-01,alder,2000,stacked,20.0,2026-09-01,2026-06-30,2026-06-02
    Jaan,2026-06-01,alder,2000,stacked,20.0,2026-09-01,2026-06-30,2026-06-03
    Saun,2026-06-01,alder,8000,stacked,20.0,,2026-06-30,2026-06-04
    """
  with_files(weather, stacks, orders, () => {
    stdout = """
      2026-06-01 Mari, 2000 l of stacked alder at up to 20.0%
          old: refused
          new: on the waiting list until 2026-06-30
      2026-06-01 Jaan, 2000 l of stacked alder at up to 20.0%
          old: refused
          new: on the waiting list until 2026-06-30
      2026-06-01 Saun, 8000 l of stacked alder at up to 20.0%
          old: refused
          new: on the waiting list until 2026-06-30
      2026-06-03 A1 is built: 6000 l of alder at 18.0%
      2026-06-03 A1 is moved under cover
      2026-06-03 Mari, 2000 l of stacked alder at up to 20.0%
          old: refused
          new: promised 2026-09-01, expected 2026-09-01, from A1 (2000 l)
      2026-06-03 Jaan, 2000 l of stacked alder at up to 20.0%
          old: refused
          new: promised 2026-09-01, delivered 2026-06-03, from A1 (2000 l)

      Orders that differ from 2026-06-01 to 2026-06-05: 2 of 3

      Mari
        Ordered 2026-06-01, 2000 l of stacked alder at up to 20.0%: dates and stacks differ
          old: refused
          new: promised 2026-09-01, expected 2026-09-01, from A1 (2000 l)

      Jaan
        Ordered 2026-06-01, 2000 l of stacked alder at up to 20.0%: dates and stacks differ
          old: refused
          new: promised 2026-09-01, delivered 2026-06-03, from A1 (2000 l)

      Still on the waiting list:
        Saun, 8000 l of stacked alder at up to 20.0%: ordered 2026-06-01, waits until 2026-06-30

      Left to sell:
        A1: 2000 l of alder stacked, or 3000 l loose

      """
    expect run_command("--journal {all_files}") == CommandResult { stdout }
  })
}

test "a pickup on the day of the order, or after the season, is bad input" with scenarios {
  (pickup, problem) = each(
    ("2026-06-02", "must be later than placed"),
    ("2026-06-04", "2026-06-04 is outside the weather's days, 2026-06-01 to 2026-06-03"),
  )
  weather = weather_from_june([june, june, june])
  stacks = stacks_header + "B1,birch,2026-06-01,3000,18,2026-06-01"
  orders =
    orders_header_with("pickup") + "Mari,2026-06-02,birch,1000,stacked,20.0,2026-06-30,{pickup}"
  with_files(weather, stacks, orders, () => {
    stderr = "firewood: the orders file: line 2: pickup: {problem}\n"
    expect run_command(all_files) == CommandResult { exit_code: 2, stderr }
  })
}

test "a book whose wood is too wet on the day of a pickup keeps the order as it was"
    with scenarios {
  weather = weather_from_june([june, june, june, june])
  stacks = stacks_header + """
    Shed,birch,2026-06-01,1000,17,2026-06-01
    Open,birch,2026-06-01,5000,30,
    """
  orders = orders_header_with("pickup") + """
    Mari,2026-06-01,birch,1500,loose,20.0,2026-09-01,2026-06-02
    Jaan,2026-06-01,birch,1000,stacked,29.5,2026-06-04,2026-06-02
    """
  with_files(weather, stacks, orders, () => {
    stdout = """
      2026-06-01 Shed is built: 1000 l of birch at 17.0%
      2026-06-01 Shed is moved under cover
      2026-06-01 Open is built: 5000 l of birch at 30.0%
      2026-06-01 Mari, 1500 l of loose birch at up to 20.0%
          old: promised 2026-09-01, expected 2026-09-01, from Open (1050 l)
          new: promised 2026-09-01, expected 2026-09-01, from Shed (1000 l)
      2026-06-01 Jaan, 1000 l of stacked birch at up to 29.5%
          old: promised 2026-06-04, expected 2026-06-04, from Shed (1000 l)
          new: promised 2026-06-04, expected 2026-06-04, from Open (1000 l)
      2026-06-02 Mari, 1500 l of loose birch at up to 20.0%
          old: promised 2026-09-01, expected 2026-09-01, from Open (1050 l)
          new: promised 2026-09-01, delivered 2026-06-02, from Shed (1000 l)
      2026-06-02 Jaan, 1000 l of stacked birch at up to 29.5%
          old: promised 2026-06-04, delivered 2026-06-02, from Shed (1000 l)
          new: promised 2026-06-04, expected 2026-06-04, from Open (1000 l)
      2026-06-04 Jaan, 1000 l of stacked birch at up to 29.5%
          old: promised 2026-06-04, delivered 2026-06-02, from Shed (1000 l)
          new: promised 2026-06-04, delivered 2026-06-04, from Open (1000 l)

      Orders that differ from 2026-06-01 to 2026-06-04: 2 of 2

      Mari
        Ordered 2026-06-01, 1500 l of loose birch at up to 20.0%: dates and stacks differ
          old: promised 2026-09-01, expected 2026-09-01, from Open (1050 l)
          new: promised 2026-09-01, delivered 2026-06-02, from Shed (1000 l)

      Jaan
        Ordered 2026-06-01, 1000 l of stacked birch at up to 29.5%: dates and stacks differ
          old: promised 2026-06-04, delivered 2026-06-02, from Shed (1000 l)
          new: promised 2026-06-04, delivered 2026-06-04, from Open (1000 l)

      Pickups turned away:
        Mari, 1500 l of loose birch at up to 20.0%: came 2026-06-02, too wet in the old book
        Jaan, 1000 l of stacked birch at up to 29.5%: came 2026-06-02, too wet in the new book

      Left to sell:
        Open: 4000 l of birch stacked, or 6000 l loose

      """
    expect run_command("--journal {all_files}") == CommandResult { stdout }
  })
}

test "pickups that are turned away are listed in the order placed, whatever happens later"
    with scenarios {
  weather = weather_from_june([june, june, june, june, june])
  stacks = stacks_header + """
    Green,birch,2026-06-01,6000,30,
    G2,birch,2026-06-01,2000,30,
    Shed,birch,2026-06-01,2000,18,2026-06-01
    """
  orders = orders_header_with("wait_until,cancelled,pickup") + """
    Mari,2026-06-01,birch,2000,stacked,20.0,2026-09-01,,,2026-06-04
    Jaan,2026-06-01,birch,2000,stacked,20.0,,,,2026-06-03
    Liis,2026-06-02,birch,5000,stacked,20.0,2026-09-01,,2026-06-05,2026-06-03
    Saun,2026-06-02,birch,8000,stacked,20.0,,2026-06-30,,2026-06-04
    """
  with_files(weather, stacks, orders, () => {
    stdout = """
      Orders that differ from 2026-06-01 to 2026-06-05: 2 of 4

      Jaan
        Ordered 2026-06-01, 2000 l of stacked birch at up to 20.0%: dates and stacks differ
          old: promised 2026-08-12, expected 2026-08-12, from Green (2000 l)
          new: promised 2026-06-01, delivered 2026-06-01, from Shed (2000 l)

      Liis
        Ordered 2026-06-02, 5000 l of stacked birch at up to 20.0%: dates differ
          old: refused
          new: promised 2026-09-01, cancelled 2026-06-05

      Pickups turned away:
        Mari, 2000 l of stacked birch at up to 20.0%: came 2026-06-04, too wet in both books
        Jaan, 2000 l of stacked birch at up to 20.0%: came 2026-06-03, too wet in the old book
        Liis, 5000 l of stacked birch at up to 20.0%: came 2026-06-03, too wet in the new book

      Still on the waiting list:
        Saun, 8000 l of stacked birch at up to 20.0%: ordered 2026-06-02, waits until 2026-06-30

      Left to sell:
        Green: 4000 l of birch stacked, or 6000 l loose
        G2: 2000 l of birch stacked, or 3000 l loose

      """
    expect run_command(all_files) == CommandResult { stdout }
  })
}

test "a misspelled column of the orders is bad input" with scenarios {
  column = each("Cancelled", "canceled", "pick_up")
  weather = weather_from_june([june, june, june, june])
  stacks = stacks_header + dry_stack
  orders =
    orders_header_with(column) + "Mari,2026-06-01,birch,6000,loose,20.0,2026-09-01,2026-06-04"
  with_files(weather, stacks, orders, () => {
    stderr =
      "firewood: the orders file: line 2: there's text in an unknown column, named {column}\n"
    expect run_command(all_files) == CommandResult { exit_code: 2, stderr }
  })
}

test "the yard's own columns, empty ones and the other files' extra ones are ignored"
    with scenarios {
  var weather = "date,temperature_c,humidity_percent,rain_mm,wind\n"
  for day in 1..=4 { weather.add("2026-06-0{day},{june},3\n") }
  stacks = "{stacks_header.trim_end()},place\n{dry_stack},north\n"
  orders = orders_header_with("cancelled,#phone,note,")
    + "Mari,2026-06-01,birch,6000,loose,20.0,2026-09-01,2026-06-04,555 0101, ,\n"
  with_files(weather, stacks, orders, () => {
    stdout = """
      Orders that differ from 2026-06-01 to 2026-06-04: 0 of 1

      Left to sell:
        B1: 9000 l of birch stacked, or 13500 l loose

      """
    expect run_command(all_files) == CommandResult { stdout }
  })
}

test "spaces beside a quoted cell are ignored" with scenarios {
  weather = weather_from_june([june, june])
  stacks = "{stacks_header} \"B1\" ,birch,2026-06-01,9000,18,2026-06-01\n"
  orders = """
    customer, "placed" , species, liters, measure, max_moisture_percent, wanted
    Mari, 2026-06-01, birch, 6000, "loose", 20.0,\u{20}
     "Kask, Jaan" , 2026-06-02, birch, 5000, stacked, 20.0,\u{20}
    """
  with_files(weather, stacks, orders, () => {
    stdout = """
      Orders that differ from 2026-06-01 to 2026-06-02: 1 of 2

      Kask, Jaan
        Ordered 2026-06-02, 5000 l of stacked birch at up to 20.0%: dates and stacks differ
          old: refused
          new: promised 2026-06-02, delivered 2026-06-02, from B1 (5000 l)

      No wood is left to sell.

      """
    expect run_command(all_files) == CommandResult { stdout }
  })
}

test "a spreadsheet's blank rows are skipped" with scenarios {
  weather = "{weather_header}2026-06-01,{june}\n,,,\n2026-06-02,{june}\n"
  stacks = "{stacks_header}{dry_stack}\n,,,,,\n  \n"
  orders = orders_header + """
    Mari,2026-06-01,birch,6000,loose,20.0,
    ,,,,,,
     , ,
    Jaan,2026-06-02,birch,5000,stacked,20.0,
    ,,,,,,
    """
  with_files(weather, stacks, orders, () => {
    stdout = """
      Orders that differ from 2026-06-01 to 2026-06-02: 1 of 2

      Jaan
        Ordered 2026-06-02, 5000 l of stacked birch at up to 20.0%: dates and stacks differ
          old: refused
          new: promised 2026-06-02, delivered 2026-06-02, from B1 (5000 l)

      No wood is left to sell.

      """
    expect run_command(all_files) == CommandResult { stdout }
  })
}

test "a partly blank row is bad input, and a blank one counts toward its line" with scenarios {
  weather = weather_from_june([june, june])
  stacks = stacks_header + dry_stack
  orders = orders_header + """
    Mari,2026-06-01,birch,6000,loose,20.0,
    ,,,,,,
    ,2026-06-02,birch,5000,stacked,20.0,
    """
  with_files(weather, stacks, orders, () => {
    stderr = "firewood: the orders file: line 4: customer: can't be blank\n"
    expect run_command(all_files) == CommandResult { exit_code: 2, stderr }
  })
}

test "a moved order gets the one stack that has room for it, and is on time" with scenarios {
  weather = weather_by_month([april, may, "12,93,10", july, august, september, "6,86,2.2"])
  stacks = stacks_header + """
    Rest,birch,2026-04-01,1000,50,
    Open,birch,2026-04-01,5000,45,
    Shed,birch,2026-04-01,5000,18,2026-04-01
    """
  orders = orders_header + """
    Mari,2026-04-01,birch,5000,stacked,20.0,2026-07-15
    Jaan,2026-04-02,birch,5000,stacked,20.0,2026-09-15
    Kadri,2026-06-10,birch,1000,stacked,20.0,2026-09-15
    """
  with_files(weather, stacks, orders, () => {
    stdout = """
      Orders that differ from 2026-04-01 to 2026-10-31: 2 of 3

      Mari
        Ordered 2026-04-01, 5000 l of stacked birch at up to 20.0%: dates and stacks differ
          old: promised 2026-07-15, delivered 2026-09-12, from Open (5000 l)
          new: promised 2026-07-15, delivered 2026-07-15, from Shed (5000 l)

      Jaan
        Ordered 2026-04-02, 5000 l of stacked birch at up to 20.0%: stacks differ
          old: promised 2026-09-15, delivered 2026-09-15, from Shed (5000 l)
          new: promised 2026-09-15, delivered 2026-09-15, from Open (5000 l)

      No wood is left to sell.

      """
    expect run_command(all_files) == CommandResult { stdout }
  })
}

test "a moved order keeps what wasn't taken, and gets the rest from one stack" with scenarios {
  weather = weather_from_june([cloudburst, june, june])
  stacks = stacks_header + """
    Rest,birch,2026-06-01,1000,30,
    Open,birch,2026-06-01,4000,19.9,
    Shed,birch,2026-06-01,6000,18,2026-06-01
    """
  orders = orders_header + """
    Mari,2026-06-01,birch,4000,stacked,20.0,2026-06-03
    Jaan,2026-06-01,birch,6000,stacked,20.0,2026-09-01
    """
  with_files(weather, stacks, orders, () => {
    stdout = """
      2026-06-01 Rest is built: 1000 l of birch at 30.0%
      2026-06-01 Open is built: 4000 l of birch at 19.9%
      2026-06-01 Shed is built: 6000 l of birch at 18.0%
      2026-06-01 Shed is moved under cover
      2026-06-01 Mari, 4000 l of stacked birch at up to 20.0%
          old: promised 2026-06-03, expected 2026-06-03, from Open (4000 l)
          new: promised 2026-06-03, expected 2026-06-03, from Open (4000 l)
      2026-06-01 Jaan, 6000 l of stacked birch at up to 20.0%
          old: promised 2026-09-01, expected 2026-09-01, from Shed (6000 l)
          new: promised 2026-09-01, expected 2026-09-01, from Shed (6000 l)
      2026-06-02 Mari, 4000 l of stacked birch at up to 20.0%
          old: promised 2026-06-03, expected 2026-06-03, from Open (4000 l)
          new: promised 2026-06-03, expected 2026-06-03, from Shed (4000 l)
      2026-06-02 Jaan, 6000 l of stacked birch at up to 20.0%
          old: promised 2026-09-01, expected 2026-09-01, from Shed (6000 l)
          new: promised 2026-09-01, expected 2026-09-01, from Open (4000 l) and Shed (2000 l)
      2026-06-03 Mari, 4000 l of stacked birch at up to 20.0%
          old: promised 2026-06-03, waiting with no date, from Open (4000 l)
          new: promised 2026-06-03, delivered 2026-06-03, from Shed (4000 l)

      Orders that differ from 2026-06-01 to 2026-06-03: 2 of 2

      Mari
        Ordered 2026-06-01, 4000 l of stacked birch at up to 20.0%: dates and stacks differ
          old: promised 2026-06-03, waiting with no date, from Open (4000 l)
          new: promised 2026-06-03, delivered 2026-06-03, from Shed (4000 l)

      Jaan
        Ordered 2026-06-01, 6000 l of stacked birch at up to 20.0%: stacks differ
          old: promised 2026-09-01, expected 2026-09-01, from Shed (6000 l)
          new: promised 2026-09-01, expected 2026-09-01, from Open (4000 l) and Shed (2000 l)

      Left to sell:
        Rest: 1000 l of birch stacked, or 1500 l loose

      """
    expect run_command("--journal {all_files}") == CommandResult { stdout }
  })
}

test "what's taken from each of an order's stacks is replaced by itself" with scenarios {
  weather = weather_from_june([cloudburst, june, june])
  stacks = stacks_header + """
    Rest,birch,2026-06-01,1000,30,
    Open,birch,2026-06-01,4000,19.9,
    Roof,birch,2026-06-01,1000,18,2026-06-01
    Shed,birch,2026-06-01,3000,18,2026-06-01
    """
  orders = orders_header_with("cancelled") + """
    Mari,2026-06-01,birch,4000,stacked,20.0,2026-06-03,
    Kadri,2026-06-01,birch,1000,stacked,20.0,2026-09-01,2026-06-02
    Jaan,2026-06-01,birch,4000,stacked,20.0,2026-09-01,
    """
  with_files(weather, stacks, orders, () => {
    stdout = """
      2026-06-01 Rest is built: 1000 l of birch at 30.0%
      2026-06-01 Open is built: 4000 l of birch at 19.9%
      2026-06-01 Roof is built: 1000 l of birch at 18.0%
      2026-06-01 Roof is moved under cover
      2026-06-01 Shed is built: 3000 l of birch at 18.0%
      2026-06-01 Shed is moved under cover
      2026-06-01 Mari, 4000 l of stacked birch at up to 20.0%
          old: promised 2026-06-03, expected 2026-06-03, from Open (4000 l)
          new: promised 2026-06-03, expected 2026-06-03, from Open (4000 l)
      2026-06-01 Kadri, 1000 l of stacked birch at up to 20.0%
          old: promised 2026-09-01, expected 2026-09-01, from Rest (1000 l)
          new: promised 2026-09-01, expected 2026-09-01, from Rest (1000 l)
      2026-06-01 Jaan, 4000 l of stacked birch at up to 20.0%
          old: refused
          new: promised 2026-09-01, expected 2026-09-01, from Roof (1000 l) and Shed (3000 l)
      2026-06-02 Mari, 4000 l of stacked birch at up to 20.0%
          old: promised 2026-06-03, expected 2026-06-03, from Open (4000 l)
          new: promised 2026-06-03, expected 2026-06-03, from Roof (1000 l) and Shed (3000 l)
      2026-06-02 Kadri, 1000 l of stacked birch at up to 20.0%
          old: promised 2026-09-01, cancelled 2026-06-02
          new: promised 2026-09-01, cancelled 2026-06-02
      2026-06-02 Jaan, 4000 l of stacked birch at up to 20.0%
          old: refused
          new: promised 2026-09-01, expected 2026-09-01, from Rest (1000 l) and Open (3000 l)
      2026-06-03 Mari, 4000 l of stacked birch at up to 20.0%
          old: promised 2026-06-03, waiting with no date, from Open (4000 l)
          new: promised 2026-06-03, delivered 2026-06-03, from Roof (1000 l) and Shed (3000 l)

      Orders that differ from 2026-06-01 to 2026-06-03: 2 of 3

      Mari
        Ordered 2026-06-01, 4000 l of stacked birch at up to 20.0%: dates and stacks differ
          old: promised 2026-06-03, waiting with no date, from Open (4000 l)
          new: promised 2026-06-03, delivered 2026-06-03, from Roof (1000 l) and Shed (3000 l)

      Jaan
        Ordered 2026-06-01, 4000 l of stacked birch at up to 20.0%: dates and stacks differ
          old: refused
          new: promised 2026-09-01, expected 2026-09-01, from Rest (1000 l) and Open (3000 l)

      Left to sell:
        Open: 1000 l of birch stacked, or 1500 l loose

      """
    expect run_command("--journal {all_files}") == CommandResult { stdout }
  })
}

test "wood that two orders take in one chain of moves is replaced from one stack" with scenarios {
  weather = weather_from_june([cloudburst, june, june])
  stacks = stacks_header + """
    Rest,birch,2026-06-01,1000,30,
    Open,birch,2026-06-01,5000,19.9,
    Shed,birch,2026-06-01,5000,18,2026-06-01
    Roof,birch,2026-06-01,5000,22,2026-06-01
    """
  orders = orders_header + """
    Mari,2026-06-01,birch,5000,stacked,20.0,2026-06-03
    Jaan,2026-06-01,birch,1000,stacked,17.0,2026-09-01
    Liis,2026-06-01,birch,4000,stacked,17.0,2026-09-01
    Saun,2026-06-01,birch,5000,stacked,20.0,2026-09-01
    """
  with_files(weather, stacks, orders, () => {
    stdout = """
      Orders that differ from 2026-06-01 to 2026-06-03: 4 of 4

      Mari
        Ordered 2026-06-01, 5000 l of stacked birch at up to 20.0%: dates and stacks differ
          old: promised 2026-06-03, waiting with no date, from Open (5000 l)
          new: promised 2026-06-03, delivered 2026-06-03, from Shed (5000 l)

      Jaan
        Ordered 2026-06-01, 1000 l of stacked birch at up to 17.0%: dates and stacks differ
          old: promised 2027-05-24, expected 2027-05-24, from Rest (1000 l)
          new: promised 2026-09-01, expected 2026-09-01, from Roof (1000 l)

      Liis
        Ordered 2026-06-01, 4000 l of stacked birch at up to 17.0%: stacks differ
          old: promised 2026-09-01, expected 2026-09-01, from Shed (4000 l)
          new: promised 2026-09-01, expected 2026-09-01, from Roof (4000 l)

      Saun
        Ordered 2026-06-01, 5000 l of stacked birch at up to 20.0%: stacks differ
          old: promised 2026-09-01, expected 2026-09-01, from Roof (5000 l)
          new: promised 2026-09-01, expected 2026-09-01, from Open (5000 l)

      Left to sell:
        Rest: 1000 l of birch stacked, or 1500 l loose

      """
    expect run_command(all_files) == CommandResult { stdout }
  })
}

test "a split may skip a stack, and a customer is named as in the order placed first"
    with scenarios {
  weather = weather_from_june([june, june, june])
  stacks = stacks_header + """
    A,birch,2026-06-01,1000,18,
    B,birch,2026-06-01,1000,18,
    C,birch,2026-06-01,3000,18,
    D,alder,2026-06-03,667,18,
    """
  orders = orders_header + """
    MARI,2026-06-03,alder,1000,loose,20.0,
    Mari,2026-06-01,birch,4000,stacked,20.0,
    Jaan,2026-06-02,birch,1000,stacked,20.0,
    """
  with_files(weather, stacks, orders, () => {
    stdout = """
      Orders that differ from 2026-06-01 to 2026-06-03: 3 of 3

      Mari
        Ordered 2026-06-01, 4000 l of stacked birch at up to 20.0%: dates and stacks differ
          old: refused
          new: promised 2026-06-01, delivered 2026-06-01, from A (1000 l) and C (3000 l)
        Ordered 2026-06-03, 1000 l of loose alder at up to 20.0%: dates and stacks differ
          old: refused
          new: promised 2026-06-03, delivered 2026-06-03, from D (667 l)

      Jaan
        Ordered 2026-06-02, 1000 l of stacked birch at up to 20.0%: stacks differ
          old: promised 2026-06-02, delivered 2026-06-02, from A (1000 l)
          new: promised 2026-06-02, delivered 2026-06-02, from B (1000 l)

      No wood is left to sell.

      """
    expect run_command(all_files) == CommandResult { stdout }
  })
}

test "a first promise never gets earlier, and only the journal shows a delay that both books share"
    with scenarios {
  weather = weather_from_june([cloudburst, june, june, june, june, june, june, june, june])
  stacks = stacks_header + """
    Green,birch,2026-06-01,2000,30,
    Shed,birch,2026-06-02,2000,18,2026-06-02
    A1,alder,2026-06-01,1000,19.9,
    """
  orders = orders_header + """
    Mari,2026-06-01,birch,2000,stacked,20.0,
    Jaan,2026-06-01,alder,1000,stacked,20.0,2026-06-02
    """
  with_files(weather, stacks, orders, () => {
    stdout = """
      2026-06-01 Green is built: 2000 l of birch at 30.0%
      2026-06-01 A1 is built: 1000 l of alder at 19.9%
      2026-06-01 Mari, 2000 l of stacked birch at up to 20.0%
          old: promised 2026-08-12, expected 2026-08-12, from Green (2000 l)
          new: promised 2026-08-12, expected 2026-08-12, from Green (2000 l)
      2026-06-01 Jaan, 1000 l of stacked alder at up to 20.0%
          old: promised 2026-06-02, expected 2026-06-02, from A1 (1000 l)
          new: promised 2026-06-02, expected 2026-06-02, from A1 (1000 l)
      2026-06-02 Shed is built: 2000 l of birch at 18.0%
      2026-06-02 Shed is moved under cover
      2026-06-02 Mari, 2000 l of stacked birch at up to 20.0%
          old: promised 2026-08-12, expected 2026-08-12, from Green (2000 l)
          new: promised 2026-08-12, expected 2026-08-12, from Shed (2000 l)
      2026-06-02 Jaan, 1000 l of stacked alder at up to 20.0%
          old: promised 2026-06-02, waiting with no date, from A1 (1000 l)
          new: promised 2026-06-02, expected 2026-06-07, from A1 (1000 l)
      2026-06-07 Jaan, 1000 l of stacked alder at up to 20.0%
          old: promised 2026-06-02, delivered 2026-06-07, from A1 (1000 l)
          new: promised 2026-06-02, delivered 2026-06-07, from A1 (1000 l)

      Orders that differ from 2026-06-01 to 2026-06-09: 1 of 2

      Mari
        Ordered 2026-06-01, 2000 l of stacked birch at up to 20.0%: stacks differ
          old: promised 2026-08-12, expected 2026-08-12, from Green (2000 l)
          new: promised 2026-08-12, expected 2026-08-12, from Shed (2000 l)

      Left to sell:
        Green: 2000 l of birch stacked, or 3000 l loose

      """
    expect run_command("--journal {all_files}") == CommandResult { stdout }
  })
}

test "an order with no date keeps its wood from a new one, and gets a date once it's covered"
    with scenarios {
  weather = weather_from_june([cloudburst, june, june, june])
  stacks = stacks_header + "Open,birch,2026-06-01,2000,15,2026-06-04"
  orders = orders_header + """
    Mari,2026-06-01,birch,2000,stacked,15.5,2026-06-04
    Jaan,2026-06-03,birch,1000,stacked,25.0,
    """
  with_files(weather, stacks, orders, () => {
    stdout = """
      2026-06-01 Open is built: 2000 l of birch at 15.0%
      2026-06-01 Mari, 2000 l of stacked birch at up to 15.5%
          old: promised 2026-06-04, expected 2026-06-04, from Open (2000 l)
          new: promised 2026-06-04, expected 2026-06-04, from Open (2000 l)
      2026-06-02 Mari, 2000 l of stacked birch at up to 15.5%
          old: promised 2026-06-04, expected 2026-06-04, from Open (2000 l)
          new: promised 2026-06-04, waiting with no date, from Open (2000 l)
      2026-06-03 Jaan, 1000 l of stacked birch at up to 25.0%
          old: refused
          new: refused
      2026-06-04 Open is moved under cover
      2026-06-04 Mari, 2000 l of stacked birch at up to 15.5%
          old: promised 2026-06-04, waiting with no date, from Open (2000 l)
          new: promised 2026-06-04, expected 2026-06-09, from Open (2000 l)

      Orders that differ from 2026-06-01 to 2026-06-04: 1 of 2

      Mari
        Ordered 2026-06-01, 2000 l of stacked birch at up to 15.5%: dates differ
          old: promised 2026-06-04, waiting with no date, from Open (2000 l)
          new: promised 2026-06-04, expected 2026-06-09, from Open (2000 l)

      No wood is left to sell.

      """
    expect run_command("--journal {all_files}") == CommandResult { stdout }
  })
}

test "a spreadsheet's export is read, with its byte-order mark, nameless columns and quoted lines"
    with scenarios {
  weather = "\u{feff}" + weather_from_june([june, june]).replace("\n", "\r\n")
  stacks = stacks_header + dry_stack
  orders = "\u{feff}{orders_header.trim_end()},,\r\n"
    + "\"Mari\n,,\nTamm\",2026-06-01,birch,13500,loose,20.0,,,\r\n"
    + ",,,,,,,,\r\n"
  with_files(weather, stacks, orders, () => {
    stdout = """
      Orders that differ from 2026-06-01 to 2026-06-02: 1 of 1

      Mari\u{fffd},,\u{fffd}Tamm
        Ordered 2026-06-01, 13500 l of loose birch at up to 20.0%: dates and stacks differ
          old: refused
          new: promised 2026-06-01, delivered 2026-06-01, from B1 (9000 l)

      No wood is left to sell.

      """
    expect run_command(all_files) == CommandResult { stdout }
  })
}

test "a filled column of the orders that has no name is bad input" with scenarios {
  weather = weather_from_june([june, june])
  stacks = stacks_header + dry_stack
  orders = orders_header_with("") + "Mari,2026-06-01,birch,6000,loose,20.0,,2026-06-02"
  with_files(weather, stacks, orders, () => {
    stderr = "firewood: the orders file: line 2: there's text in column 8, which has no name\n"
    expect run_command(all_files) == CommandResult { exit_code: 2, stderr }
  })
}

test "a day that's missing from the weather is bad input" with scenarios {
  weather = "{weather_header}2026-06-01,{june}\n2026-06-03,{june}\n"
  stacks = stacks_header + dry_stack
  orders = orders_header + "Mari,2026-06-01,birch,6000,loose,20.0,"
  with_files(weather, stacks, orders, () => {
    stderr = "firewood: the weather file: line 3: expected the day after 2026-06-01, but found 2026-06-03\n"
    expect run_command(all_files) == CommandResult { exit_code: 2, stderr }
  })
}

test "a journal with nothing to tell still ends with its blank line" with scenarios {
  weather = weather_from_june([june, june])
  stacks = stacks_header
  orders = orders_header
  with_files(weather, stacks, orders, () => {
    stdout = """

      Orders that differ from 2026-06-01 to 2026-06-02: 0 of 0

      No wood is left to sell.

      """
    expect run_command("--journal {all_files}") == CommandResult { stdout }
  })
}
