import ./samples { orders_header, stacks_header, weather_header }

const may_rows = "2026-05-01,11.5,65,1.7\n2026-05-02,-3,100,0\n"

fn read(weather: Str = may_rows, stacks: Str = "", orders: Str = "") -> Season {
  Season.read(weather_header + weather, stacks_header + stacks, orders_header + orders)
}

fn problem(weather: Str = may_rows, stacks: Str = "", orders: Str = "") -> Text {
  problem_with(weather_header + weather, stacks_header + stacks, orders_header + orders)
}

fn problem_with(weather_file: Str, stacks_file: Str, orders_file: Str) -> Text {
  _ = Season.read(weather_file, stacks_file, orders_file) catch bad {
    return "{bad.input}: {bad.message}"
  }

  "none"
}

// The problem with an order that has this cell in one more column.
fn problem_in(column: Str, cell: Str) -> Text {
  orders = "{samples.orders_header_with(column)}Mari,2026-05-01,birch,1,loose,20,,{cell}"
  problem_with(weather_header + may_rows, stacks_header, orders)
}

test "rows are sorted by date, and keep their order within a day" {
  season = read(
    stacks: "C,birch,2026-05-02,1,45,\nB,alder,2026-05-01,1,45,2026-05-02\nA,birch,2026-05-01,1,45,",
    orders: "Ülo,2026-05-02,birch,1,loose,20,2027-01-01\nMari, 2026-05-01 ,alder,1,stacked,19.5,",
  )
  expect season.weather.size == 2 and "{season.last}" == "2026-05-02"
  expect season.stacks.map(row => row.stack) == ["B", "A", "C"]
  expect season.orders.map(row => "{row.customer} {row.request().wanted}")
    == ["Mari 2026-05-01", "Ülo 2027-01-01"]
}

test "the weather has to cover one day after another" {
  expect problem("") == "weather: there are no days"
  date = each("2026-05-02", "2026-05-04", "2026-04-30")
  expect problem("{may_rows}{date},1,1,1")
    == "weather: line 4: expected the day after 2026-05-02, but found {date}"
}

test "stacks and orders that make no sense are refused" {
  outside = "is outside the weather's days, 2026-05-01 to 2026-05-02"
  expect problem(stacks: "A,birch,2026-04-30,1,45,") == "stacks: line 2: 2026-04-30 {outside}"
  expect problem(stacks: "A,birch,2026-05-01,1,45,2026-05-03")
    == "stacks: line 2: 2026-05-03 {outside}"
  expect problem(stacks: "A,birch,2026-05-02,1,45,2026-05-01")
    == "stacks: line 2: it's covered before it's built"
  expect problem(stacks: "A,birch,2026-05-01,1,45,\na,alder,2026-05-01,1,45,")
    == "stacks: line 3: there's already a stack named a"
  expect problem(orders: "Mari,2026-05-03,birch,1,loose,20,")
    == "orders: line 2: 2026-05-03 {outside}"
  expect problem(orders: "Mari,2026-05-02,birch,1,loose,20,2026-05-01")
    == "orders: line 2: it's wanted before it's placed"
}

test problem_in {
  "wait_until", ""            => "none"
  "wait_until", "2026-05-02"  => "none"
  "wait_until", "2030-01-01"  => "none"
  "wait_until", "2026-05-01"  => "orders: line 2: wait_until: must be later than placed"
  "wait_until", "2026-04-30"  => "orders: line 2: wait_until: must be later than placed"
  "cancelled", ""             => "none"
  "cancelled", " 2026-05-02 " => "none"
  "cancelled", "2026-05-01"   => "orders: line 2: cancelled: must be later than placed"
  "cancelled", "2026-04-30"   => "orders: line 2: cancelled: must be later than placed"
  "cancelled", "2026-05-03"   => "orders: line 2: cancelled: 2026-05-03 is outside the weather's days, 2026-05-01 to 2026-05-02"
  "pickup", ""                => "none"
  "pickup", "2026-05-02"      => "none"
  "pickup", "2026-05-01"      => "orders: line 2: pickup: must be later than placed"
  "pickup", "2026-04-30"      => "orders: line 2: pickup: must be later than placed"
  "pickup", "2026-05-03"      => "orders: line 2: pickup: 2026-05-03 is outside the weather's days, 2026-05-01 to 2026-05-02"
  "note", " "                 => "none"
  "#phone", "555"             => "none"
  " #", "555"                 => "none"
  "phone #", "555"            => "orders: line 2: there's text in an unknown column, named phone #"
  "pickup\u{a0}", "x"         => "orders: line 2: there's text in an unknown column, named pickup\u{a0}"
  "", "x"                     => "orders: line 2: there's text in column 8, which has no name"
}

test "an optional column that isn't a date is refused with its line and column" {
  column = each("wait_until", "cancelled", "pickup")
  expect problem_in(column, each("yes", "2026-02-30")).starts_with("orders: line 2: {column}: ")
}

test "a cell that's out of range is refused with its line and column" {
  (row, column) = each(
    (" ,2026-05-01,birch,1,loose,20,", "customer"),
    ("Mari,2026-05-01,oak,1,loose,20,", "species"),
    ("Mari,2026-05-01,birch,0,loose,20,", "liters"),
    ("Mari,2026-05-01,birch,1.5,loose,20,", "liters"),
    ("Mari,2026-05-01,birch,1,heaped,20,", "measure"),
    ("Mari,2026-05-01,birch,1,loose,100.1,", "max_moisture_percent"),
    ("Mari,2026-05-01,birch,1,loose,19.99,", "max_moisture_percent"),
    ("Mari,2026-05-01,birch,1,loose,20,9999-01-01", "wanted"),
  )
  message = problem(orders: row)
  expect message.starts_with("orders: line 2") and message.contains(column)
}

test "a file with the wrong columns is refused, even if it has no rows" {
  expect Season.read(
    weather_header + may_rows,
    each(orders_header, ""),
    orders_header,
  ) fails BadInput { input: :stacks, message: "line 1: there's no column named stack" }
}

test "spaces around a column's name are ignored, as they are around a cell" {
  weather = weather_header + may_rows
  stacks = stacks_header + "A,birch,2026-05-01,1,45,"
  orders = orders_header + "Mari,2026-05-01,birch,1,loose,20,"
  comma = each(", ", " ,\t")
  expect Season.read(
    weather.replace(",", comma),
    stacks.replace(",", comma),
    orders.replace(",", comma),
  ) == Season.read(weather, stacks, orders)
}

fn with_quotes(file: Str, open: Str, close: Str) -> Text {
  file.lines().map(line => "{open}{line.replace(",", "{close},{open}")}{close}\r\n").join("")
}

test "spaces outside the quotes are ignored in every cell of all three files" {
  weather = weather_header + may_rows
  stacks = stacks_header + "A,birch,2026-05-01,1,45,"
  orders = orders_header + "Mari,2026-05-01,birch,1,loose,20,"
  (open, close) = (each("\"", " \"", "\t \""), each("\"", "\" ", "\" \t"))
  expect Season.read(
    with_quotes(weather, open, close),
    with_quotes(stacks, open, close),
    with_quotes(orders, open, close),
  ) == Season.read(weather, stacks, orders)
}

test "any other stray quote, or text after a closing one, is refused" {
  (name, message) = each(
    (`Mari "Tamm"`, "an unquoted cell contains a quote"),
    (` "Mari" Tamm`, "there's text after a cell's closing quote"),
    (`"Mari" "Tamm"`, "there's text after a cell's closing quote"),
    (` "Mari`, "a quote isn't closed"),
  )
  expect problem(orders: "{name},2026-05-01,birch,1,loose,20,") == "orders: line 2: {message}"
}

test "a blank row isn't skipped above the header, or if it has quotes" {
  expect problem_with(",,,\n{weather_header}{may_rows}", stacks_header, orders_header)
    == "weather: line 1: there's no column named date"
  expect problem(orders: each(`"",,,,,,`, `" ",",",,,,,`))
    == "orders: line 2: customer: can't be blank"
}

test "a row with only a # column filled isn't blank" {
  orders = samples.orders_header_with("#note") + ",,,,,,,call first"
  expect problem_with(weather_header + may_rows, stacks_header, orders)
    == "orders: line 2: customer: can't be blank"
}

test "two columns with no name are refused as a repeated name if they have the same spaces" {
  weather = weather_header + may_rows
  expect problem_with(weather, stacks_header, samples.orders_header_with(",")) == "none"
  expect problem_with(weather, stacks_header, samples.orders_header_with(" , "))
    == "orders: line 1: two columns have the same name"
}

test "a damaged file is read or refused, and doesn't panic" (position: u8, byte: u8) {
  var row = copy "\"Mari\",2026-05-01,birch,1000,loose,20.5,2026-10-01\n".bytes
  row[Int(position) % row.size] = byte
  _ = problem(orders: row.utf8_lossy())
}

// Most headings are one slip away from a column that the orders can do without.
type Optional = wait_until | cancelled | pickup
type Heading = known(Optional) | upper(Optional) | cut(Optional, u8) | marked(Optional) | any(Text)

fn Heading.text(self) -> Text {
  match self {
    :known(column) => " {column} "
    :upper(column) => column.name.upper_ascii()
    :cut(column, size) => column.name.first_bytes(Int(size) % column.name.size)
    :marked(column) => "#{column}"
    :any(text) => text
  }
}

table Cell | text: Str {
  empty    | ""
  spaces   | " \t "
  date     | "2026-05-02"
}

type Position = Int where 0 <= it <= 7

test "whatever its name and place, a filled column of the orders is read or refused, unless it has a #" (
  heading: Heading,
  position: Position,
  cells: [Cell; 2],
) {
  order = "Mari,2026-05-01,birch,1,loose,20,"
  var file = csv.Writer.for_programs(',')
  for at, line in [orders_header.trim_end(), order, order] {
    var row = line.split(',').map(cell => Text(cell))
    row.insert(position, if at == 0 { heading.text() } else { cells[at - 1].text })
    file.write_row(row)
  }

  name = Text(heading.text().trim())
  is_repeated = orders_header.trim_end().split(',').has(name)
  matters = cells.has(:date) and not name.starts_with("#")
  season = Season.read(weather_header + may_rows, stacks_header, file.take_text()) catch bad {
    if is_repeated { return }
    expect matters and Optional.from_name(name) is none
    expect bad.message.contains(if name.is_empty() { "column {position + 1}" } else { name })
    return
  }

  expect (season != read(orders: "{order}\n{order}")) == matters
}

table Filler | text: Str {
  comma      | ","
  space      | " "
  tab        | "\t"
}

type BlankRow = List<Filler>

// A file with these blank rows after its header, and after each of its other rows.
fn with_blanks(header: Str, rows: [Str; 2], blanks: [List<BlankRow>; 3], ending: Str) -> Text {
  var file = ""
  for at, row in [header.trim_end(), rows[0], rows[1]] {
    file.add("{row}{ending}")
    for blank in blanks[at] {
      file.add("{blank.map(filler => filler.text).join("")}{ending}")
    }
  }

  file
}

test "blank rows anywhere below a header change nothing but the line numbers" (
  blanks: [List<BlankRow>; 3],
) {
  ending = each("\n", "\r\n")
  days = ["2026-05-01,11.5,65,1.7", "2026-05-02,-3,100,0"]
  built = ["A,birch,2026-05-01,1,45,", "B,alder,2026-05-02,1,45,"]

  // This name's second line isn't a row.
  name = "Mari \"M\"\n, ,\nTamm"
  order = "\"{name.replace("\"", "\"\"")}\",2026-05-01,birch,1,loose,20,"

  weather = with_blanks(weather_header, days, blanks, ending)
  stacks = with_blanks(stacks_header, built, blanks, ending)
  orders = with_blanks(orders_header, [order, order], blanks, ending)
  season = Season.read(weather, stacks, orders)
  expect season == read(days.join("\n"), built.join("\n"), "{order}\n{order}")
  expect season.orders.map(row => row.customer) == [name, name]

  message = problem_with(weather, stacks, "{orders},,,1,,,")
  expect message == "orders: line {orders.count("\n") + 1}: customer: can't be blank"
}
