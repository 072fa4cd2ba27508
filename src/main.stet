// firewood [--journal] WEATHER STACKS ORDERS
import cli
import glue
import io
import system
import ./replay
import ./report
import ./season { BadInput, Season }

// Replays a season through the old Python yard module and the new order book, and lists the
// customers whose delivery dates or stacks differ.
data Options {
  weather: cli.File,  // a CSV file with a row for each day of the season
  stacks: cli.File,   // a CSV file with a row for each stack
  orders: cli.File,   // a CSV file with a row for each order
  journal: Bool,      // first tell what happened each day, in both books
}

Options is cli.Cli { weather as "WEATHER", stacks as "STACKS", orders as "ORDERS" }

fn compare(options: Options) -> Text {
  given = Season.read(
    io.read_text(options.weather.path()),
    io.read_text(options.stacks.path()),
    io.read_text(options.orders.path()),
  )
  report.full_text(given, replay.play(given), options.journal)
}

fn report_error(exit_code: u8, message: Str) -> u8 {
  io.report(exit_code, "firewood: {system.unquoted_line(message)}")
}

fn main() -> u8 {
  options = cli.read<Options>("firewood") catch e { return cli.report(e) }
  output = compare(options) catch failure {
    return match failure {
      io.Error(e) => report_error(2, "{e}")
      BadInput(bad) => report_error(2, "the {bad.input} file: {bad.message}")
      glue.LibraryError(e) => report_error(1, "the Python module failed: {e.message}")
    }
  }

  io.write_stdout(output) catch e { return report_error(3, "the output is incomplete: {e}") }
  0
}
