// Files that are refused, and what the user is told.
import server/scenarios { CommandResult, run_command }
import /src/main { all_files, with_files }
import /src/samples {
  april, august, dry_stack, july, june, may, open_and_shed, orders_header, orders_header_with,
  stacks_header, weather_by_month, weather_from_june, weather_header,
}

test "bad input exits with 2, and says where" with scenarios {
  weather = weather_by_month([april, may, june, july, august])
  stacks = stacks_header + open_and_shed
  orders = orders_header + "Mari,2026-04-02,birch,0,loose,20,"
  with_files(weather, stacks, orders, () => {
    expect run_command(all_files) == CommandResult {
      exit_code: 2,
      stderr: "firewood: the orders file: line 2: liters: must be at least 1\n",
    }

    expect run_command("weather stacks x")
      == CommandResult { exit_code: 2, stderr: "firewood: \"x\": no such file or folder\n" }
    expect run_command("weather").exit_code == 2
  })
}

test "a day that's missing from the weather is bad input" with scenarios {
  weather = "{weather_header}2026-06-01,{june}\n2026-06-03,{june}\n"
  stacks = stacks_header + dry_stack
  orders = orders_header + "Mari,2026-06-01,birch,6000,loose,20.0,"
  with_files(weather, stacks, orders, () => {
    stderr = "firewood: the weather file: line 3: expected the day after 2026-06-01, but found 2026-06-03\n"
    expect run_command(all_files) == CommandResult { exit_code: 2, stderr }
  })
}

test "an order can't wait until the day that it's placed" with scenarios {
  weather = weather_from_june([june, june, june])
  stacks = stacks_header + "B1,birch,2026-06-01,3000,18,2026-06-01"
  orders = orders_header_with("wait_until") + "Mari,2026-06-02,birch,1000,stacked,20.0,,2026-06-02"
  with_files(weather, stacks, orders, () => {
    stderr = "firewood: the orders file: line 2: wait_until: must be later than placed\n"
    expect run_command(all_files) == CommandResult { exit_code: 2, stderr }
  })
}

test "a cancellation after the season is bad input" with scenarios {
  weather = weather_from_june([june, june, june])
  stacks = stacks_header + "B1,birch,2026-06-01,3000,18,2026-06-01"
  orders = orders_header_with("cancelled")
    + "Mari,2026-06-02,birch,1000,stacked,20.0,2026-06-30,2026-06-04"
  with_files(weather, stacks, orders, () => {
    stderr = "firewood: the orders file: line 2: cancelled: 2026-06-04 is outside the weather's days, 2026-06-01 to 2026-06-03\n"
    expect run_command(all_files) == CommandResult { exit_code: 2, stderr }
  })
}

test "a pickup on the day of the order, or after the season, is bad input" with scenarios {
  (pickup, problem) = each(
    ("2026-06-02", "must be later than placed"),
    ("2026-06-04", "2026-06-04 is outside the weather's days, 2026-06-01 to 2026-06-03"),
  )
  weather = weather_from_june([june, june, june])
  stacks = stacks_header + "B1,birch,2026-06-01,3000,18,2026-06-01"
  orders =
    orders_header_with("pickup") + "Mari,2026-06-02,birch,1000,stacked,20.0,2026-06-30,{pickup}"
  with_files(weather, stacks, orders, () => {
    stderr = "firewood: the orders file: line 2: pickup: {problem}\n"
    expect run_command(all_files) == CommandResult { exit_code: 2, stderr }
  })
}

test "a misspelled column of the orders is bad input" with scenarios {
  column = each("Cancelled", "canceled", "pick_up")
  weather = weather_from_june([june, june, june, june])
  stacks = stacks_header + dry_stack
  orders =
    orders_header_with(column) + "Mari,2026-06-01,birch,6000,loose,20.0,2026-09-01,2026-06-04"
  with_files(weather, stacks, orders, () => {
    stderr =
      "firewood: the orders file: line 2: there's text in an unknown column, named {column}\n"
    expect run_command(all_files) == CommandResult { exit_code: 2, stderr }
  })
}

test "a filled column of the orders that has no name is bad input" with scenarios {
  weather = weather_from_june([june, june])
  stacks = stacks_header + dry_stack
  orders = orders_header_with("") + "Mari,2026-06-01,birch,6000,loose,20.0,,2026-06-02"
  with_files(weather, stacks, orders, () => {
    stderr = "firewood: the orders file: line 2: there's text in column 8, which has no name\n"
    expect run_command(all_files) == CommandResult { exit_code: 2, stderr }
  })
}

test "a partly blank row is bad input, and a blank one counts toward its line" with scenarios {
  weather = weather_from_june([june, june])
  stacks = stacks_header + dry_stack
  orders = orders_header + """
    Mari,2026-06-01,birch,6000,loose,20.0,
    ,,,,,,
    ,2026-06-02,birch,5000,stacked,20.0,
    """
  with_files(weather, stacks, orders, () => {
    stderr = "firewood: the orders file: line 4: customer: can't be blank\n"
    expect run_command(all_files) == CommandResult { exit_code: 2, stderr }
  })
}
