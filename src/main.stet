// The command. This is the only module that reads files or prints.
import cli
import io
import system
import ./csv_file { BadInput }
import ./input
import ./network { Count, Network, Positive, Seconds }
import ./proposals
import ./report
import ./schemes { Limits }
import ./search
import ./town { Town, Unfit }

// Proposes planters and one-way signs that end through traffic on residential streets.
data Options {
  folder: cli.File,  // has junctions.csv, streets.csv, routes.csv and perhaps counts.csv
  barriers: u32,     // how many planters and signs the council can afford, in all
  // the most extra distance on one trip between a home and any junction or dead end of the
  // residential streets, entrances included
  max_detour: u32,
  // the most through traffic that any residential block may gain, in vehicles a day. It needs
  // counts.csv, with the columns from, to and vehicles
  max_gain: Size?,
  // leave shortcuts that save less time than this out of the lists, and seek schemes for the rest.
  // They aren't called cured, and still count in a block's through traffic and in --max-gain
  min_saving: Seconds?,
  schemes: Positive = 3,  // how many schemes to propose
}

Options is cli.Cli {
  folder as "FOLDER",
  max_detour as "--max-detour METERS",
  max_gain as "--max-gain VEHICLES",
  min_saving as "--min-saving SECONDS"
}

// A link that leads nowhere exists too, so it's refused and not taken for a folder without counts.
fn counts_if_given(network: Network, file: Path) -> List<Count>? {
  claim if succeeds {
    match result {
      none => io.exists(file) returned false
      some(counts) => any input.read_counts(on, _) returned counts_read {
        on == network and counts == counts_read
      }
    }
  }

  if io.exists(file) { input.read_counts(network, io.read_text(file)) } else { none }
}

fn run(options: Options) -> Text {
  // The report is about the network, routes and counts that were read, and the council's own
  // limits.
  claim before report.write(planned, kept, _) {
    (any input.read_network(_, _) returned network_read { planned.network == network_read })
      and (any input.read_routes(on, _) returned routes_read {
        on == planned.network and planned.routes == routes_read
      })
      and (any counts_if_given(on, _) returned counts_read {
        on == planned.network and planned.counts == counts_read
      })
      and kept.barriers == options.barriers
      and kept.detour_meters == options.max_detour
      and kept.gain_vehicles == options.max_gain
      and kept.min_saving == options.min_saving
      and (kept.gain_vehicles is none or planned.has_counts())
  }

  folder = options.folder.path()
  network =
    input.read_network(io.read_text("{folder}/junctions.csv"), io.read_text("{folder}/streets.csv"))

  routes = input.read_routes(network, io.read_text("{folder}/routes.csv"))
  counts = counts_if_given(network, "{folder}/counts.csv")
  if options.max_gain is not none and counts is none {
    fail BadInput { message: "--max-gain needs counts.csv, and the folder has none" }
  }

  town = Town(network, routes, counts)
  limits = Limits {
    barriers: options.barriers,
    detour_meters: options.max_detour,
    gain_vehicles: options.max_gain,
    min_saving: options.min_saving,
  }

  proposed = proposals.choose(town, limits, search.explore(town, limits), options.schemes)
  report.write(town, limits, proposed)
}

fn report_error(exit_code: u8, message: Str) -> u8 {
  io.report(exit_code, "shortcuts: {system.unquoted_line(message)}")
}

fn main() -> u8 {
  options = cli.read<Options>("shortcuts") catch e { return cli.report(e) }
  output = run(options) catch e {
    return match e {
      io.Error(error) => report_error(2, "{error}")
      BadInput(bad) => report_error(2, bad.message)
      Unfit(reason) => report_error(2, reason.text())
    }
  }

  io.with_stdout(print => print(output)) catch e {
    return report_error(3, "the output is incomplete: {e.text()}")
  }

  0
}
