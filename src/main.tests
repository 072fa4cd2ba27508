// These tests run the real main, and the real Python module, on a simulated machine. Those here
// are of its failures, and the rest are in command/, a file for each topic.
import server/scenarios { CommandResult, run_command, start_command }
import ./old_yard { Legacy }
import ./samples {
  april, august, july, june, mari_and_ulo, may, open_and_shed, orders_header, stacks_header,
  weather_by_month,
}

pub const all_files = "weather stacks orders"

// Runs a scene on a machine that has the command, and these three files.
pub fn with_files(weather: Str, stacks: Str, orders: Str, scene: fn()) {
  files: [(Str, [u8])] = [
    ("weather", weather.bytes),
    ("stacks", stacks.bytes),
    ("orders", orders.bytes),
  ]
  scenarios.run(main, autostart: false, files: files, scene)
}

test "a failure in Python exits with 1, and prints no report" with scenarios {
  weather = weather_by_month([april, may, june, july, august])
  stacks = stacks_header + open_and_shed
  orders = orders_header + mari_and_ulo
  with_files(weather, stacks, orders, () => {
    Legacy.forecast.answer_next(glue.LibraryError { message: "oops" })
    expect run_command(all_files)
      == CommandResult { exit_code: 1, stderr: "firewood: the Python module failed: oops\n" }
  })
}

test "lost output exits with 3" with scenarios {
  weather = weather_by_month([april, may, june, july, august])
  stacks = stacks_header + open_and_shed
  orders = orders_header + mari_and_ulo
  with_files(weather, stacks, orders, () => {
    process = start_command(all_files)
    process.close_output()
    expect process.wait_for_exit(1m) == 3
  })
}
