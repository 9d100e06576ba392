// The command. This is the only module that reads files or prints.
import cli
import io
import system
import ./input
import ./report
import ./shortcuts
import ./town { Town, Unfit }

// Finds the shortcuts through a neighborhood.
data Options {
  folder: cli.File,  // has junctions.csv, streets.csv and routes.csv
}

Options is cli.Cli { folder as "FOLDER" }

fn run(options: Options) -> Text {
  folder = options.folder.path()
  network =
    input.read_network(io.read_text("{folder}/junctions.csv"), io.read_text("{folder}/streets.csv"))

  routes = input.read_routes(network, io.read_text("{folder}/routes.csv"))
  town = Town(network, routes)
  report.today(town, shortcuts.find_traced(town, town.network.flows_today()))
}

fn report_error(exit_code: u8, message: Str) -> u8 {
  io.report(exit_code, "shortcuts: {system.unquoted_line(message)}")
}

fn main() -> u8 {
  options = cli.read<Options>("shortcuts") catch e { return cli.report(e) }
  output = run(options) catch e {
    return match e {
      io.Error(error) => report_error(2, "{error}")
      input.BadInput(bad) => report_error(2, bad.message)
      Unfit(reason) => report_error(2, reason.text())
    }
  }

  io.with_stdout(print => print(output)) catch e {
    return report_error(3, "the output is incomplete: {e.text()}")
  }

  0
}
