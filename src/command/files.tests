// Files that are untidy, but are read all the same.
import server/scenarios { CommandResult, run_command }
import /src/main { all_files, with_files }
import /src/samples {
  dry_stack, june, orders_header, orders_header_with, stacks_header, weather_from_june,
  weather_header,
}

test "the yard's own columns, empty ones and the other files' extra ones are ignored"
    with scenarios {
  var weather = "date,temperature_c,humidity_percent,rain_mm,wind\n"
  for day in 1..=4 { weather.add("2026-06-0{day},{june},3\n") }
  stacks = "{stacks_header.trim_end()},place\n{dry_stack},north\n"
  orders = orders_header_with("cancelled,#phone,note,")
    + "Mari,2026-06-01,birch,6000,loose,20.0,2026-09-01,2026-06-04,555 0101, ,\n"
  with_files(weather, stacks, orders, () => {
    stdout = """
      Orders that differ from 2026-06-01 to 2026-06-04: 0 of 1

      Left to sell:
        B1: 9000 l of birch stacked, or 13500 l loose

      """
    expect run_command(all_files) == CommandResult { stdout }
  })
}

test "spaces beside a quoted cell are ignored" with scenarios {
  weather = weather_from_june([june, june])
  stacks = "{stacks_header} \"B1\" ,birch,2026-06-01,9000,18,2026-06-01\n"
  orders = """
    customer, "placed" , species, liters, measure, max_moisture_percent, wanted
    Mari, 2026-06-01, birch, 6000, "loose", 20.0,\u{20}
     "Kask, Jaan" , 2026-06-02, birch, 5000, stacked, 20.0,\u{20}
    """
  with_files(weather, stacks, orders, () => {
    stdout = """
      Orders that differ from 2026-06-01 to 2026-06-02: 1 of 2

      Kask, Jaan
        Ordered 2026-06-02, 5000 l of stacked birch at up to 20.0%: dates and stacks differ
          old: refused
          new: promised 2026-06-02, delivered 2026-06-02, from B1 (5000 l)

      No wood is left to sell.

      """
    expect run_command(all_files) == CommandResult { stdout }
  })
}

test "a spreadsheet's blank rows are skipped" with scenarios {
  weather = "{weather_header}2026-06-01,{june}\n,,,\n2026-06-02,{june}\n"
  stacks = "{stacks_header}{dry_stack}\n,,,,,\n  \n"
  orders = orders_header + """
    Mari,2026-06-01,birch,6000,loose,20.0,
    ,,,,,,
     , ,
    Jaan,2026-06-02,birch,5000,stacked,20.0,
    ,,,,,,
    """
  with_files(weather, stacks, orders, () => {
    stdout = """
      Orders that differ from 2026-06-01 to 2026-06-02: 1 of 2

      Jaan
        Ordered 2026-06-02, 5000 l of stacked birch at up to 20.0%: dates and stacks differ
          old: refused
          new: promised 2026-06-02, delivered 2026-06-02, from B1 (5000 l)

      No wood is left to sell.

      """
    expect run_command(all_files) == CommandResult { stdout }
  })
}

test "a spreadsheet's export is read, with its byte-order mark, nameless columns and quoted lines"
    with scenarios {
  weather = "\u{feff}" + weather_from_june([june, june]).replace("\n", "\r\n")
  stacks = stacks_header + dry_stack
  orders = "\u{feff}{orders_header.trim_end()},,\r\n"
    + "\"Mari\n,,\nTamm\",2026-06-01,birch,13500,loose,20.0,,,\r\n"
    + ",,,,,,,,\r\n"
  with_files(weather, stacks, orders, () => {
    stdout = """
      Orders that differ from 2026-06-01 to 2026-06-02: 1 of 1

      Mari\u{fffd},,\u{fffd}Tamm
        Ordered 2026-06-01, 13500 l of loose birch at up to 20.0%: dates and stacks differ
          old: refused
          new: promised 2026-06-01, delivered 2026-06-01, from B1 (9000 l)

      No wood is left to sell.

      """
    expect run_command(all_files) == CommandResult { stdout }
  })
}
