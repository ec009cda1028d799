// probes NETWORK
//
// Reads a network, and prints the probes to send, the table of suspects and both costs.
import cli
import glue
import io
import json
import ./network { Mistake, Network }
import ./old_planner { WrongAnswer }
import ./plan { Plan }
import ./report

// Chooses a small set of probes that pinpoints any single failed link.
data Options {
  network: cli.FileOrDash,  // the network's JSON file, or - for standard input
}

Options is cli.Cli { network as "NETWORK" }

fn main() -> u8 {
  options = cli.read<Options>("probes") catch e { return cli.report(e) }
  source = io.reader_or_stdin(options.network.path()).read_all() catch e {
    return io.report(2, "probes: {e}")
  }

  network = Network.parse(source) catch e {
    return match e {
      json.Error(error) => io.report(1, "probes: invalid network: {error}")
      Mistake(mistake) => io.report(1, "probes: invalid network: {mistake}")
    }
  }

  plan = Plan(network) catch e {
    return match e {
      glue.LibraryError(error) => io.report(4, "probes: the old module failed: {error}")
      WrongAnswer(wrong) => io.report(4, "probes: the old module is at fault: {wrong.message}")
    }
  }

  io.write_stdout(report.write(network, plan.old_selection, plan.selection)) catch e {
    return io.report(3, "probes: the output is incomplete: {e}")
  }

  0
}
