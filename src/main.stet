// probes [--sheet] NETWORK
//
// Reads a network, and prints the probes to send, the table of suspects and both costs.
import cli
import glue
import io
import json
import tasks
import ./network { Mistake, Network }
import ./old_planner { WrongAnswer }
import ./plan { Plan }
import ./report
import ./sheet

// Chooses a small set of probes that pinpoints any single failed link.
data Options {
  sheet: Bool,              // print only the probes, as lines of JSON to fill in
  network: cli.FileOrDash,  // the network's JSON file, or - for standard input
}

Options is cli.Cli { network as "NETWORK" }

fn main() -> u8 {
  // The plan is made for the network that was read, and what's written is that plan's report, or
  // the sheet of its probes in the report's order.
  claim before Network.parse(source) { last io.Reader.read_all returned input and source == input }
  claim before Plan.new(network) { last Network.parse returned parsed and network == parsed }
  claim before io.write_stdout(output) {
    last cli.read<Options> returned asked
      and any Plan.new(network) returned plan {
        output
          == if asked.sheet {
            sheet.write(network, report.in_listed_order(plan.selection))
          } else {
            report.write(network, plan.old_selection, plan.selection)
          }
      }
  }

  claim io.write_stdout.calls.size <= 1
  claim never uses Stdout except [io.write_stdout, cli.read, cli.report]

  // Once the command line is accepted, it writes the report unless a stage fails, and the exit code
  // says which one did.
  claim cli.read failed _
    or (result == 0 and io.write_stdout returned _)
    or (result == 1 and Network.parse failed _)
    or (result == 2 and (io.reader_or_stdin failed _ or io.Reader.read_all failed _))
    or (result == 3 and io.write_stdout failed _)
    or (result == 4 and Plan.new failed _)

  options = cli.read<Options>("probes") catch e { return cli.report(e) }
  source = io.reader_or_stdin(options.network.path()).read_all() catch e {
    return io.report(2, "probes: {e}")
  }

  network = Network.parse(source) catch e {
    return match e {
      json.Error(error) => io.report(1, "probes: invalid network: {error}")
      Mistake(mistake) => io.report(1, "probes: invalid network: {mistake}")
    }
  }

  plan = Plan(network) catch e {
    return match e {
      glue.LibraryError(error) => io.report(4, "probes: the old module failed: {error}")
      tasks.StopReport(stop) => io.report(4, "probes: the old module gave no answer: {stop}")
      WrongAnswer(wrong) => io.report(4, "probes: the old module is at fault: {wrong.message}")
    }
  }

  output = if options.sheet {
    sheet.write(network, report.in_listed_order(plan.selection))
  } else {
    report.write(network, plan.old_selection, plan.selection)
  }

  io.write_stdout(output) catch e { return io.report(3, "probes: the output is incomplete: {e}") }

  0
}
