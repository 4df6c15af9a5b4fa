// Files a clinic's stock reports and supply orders with its depot. It's run in the clinic's folder.
import cli
import io
import system
import time { Date }
import zone
import ./clinic
import ./failure
import ./summary

// Files a clinic's stock reports and supply orders. Run it in the folder that has items.csv.
data Options { command: Command }

type Command =
  | status  // show what may run out first

Options is cli.Cli { command as "COMMAND" }

fn local_date() -> Date {
  here = zone.local(system.time_zone()) catch e { fail failure.of(:bad_setting, "{e}") }
  here.to_local(Clock.now()).date
}

fn run(command: Command) {
  today = local_date()
  stocks = clinic.read_stock(today)
  match command {
    :status => Console.print(summary.outlook(stocks).trim_end())
  }
}

fn main() -> u8 {
  options = cli.read<Options>("requisition") catch e { return cli.report(e) }
  run(options.command) catch e {
    return io.report(e.cause.exit_code, "requisition: {system.unquoted_line(e.message)}")
  }

  0
}
