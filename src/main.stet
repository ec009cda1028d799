// probes [--sheet] [--results SHEET] [--excuse STATION] NETWORK
//
// Reads a network, and prints the probes to send, the table of suspects and both costs. Given a
// sheet of results, it says which links are down instead, and which probes to send next.
import cli
import glue
import io
import json
import tasks
import ./diagnosis
import ./excusing { Refusal }
import ./findings { Findings }
import ./follow_ups
import ./network { Mistake, Network }
import ./old_planner { WrongAnswer }
import ./plan { Plan }
import ./probes { within_allowances }
import ./report
import ./sheet { WrongLine }

// Chooses a small set of probes that pinpoints any single failed link.
data Options {
  sheet: Bool,               // print only the probes, as lines of JSON to fill in
  results: cli.FileOrDash?,  // say which links are down, from this filled-in sheet
  excuse: Text?,             // have this station send nothing tonight
  network: cli.FileOrDash,   // the network's JSON file, or - for standard input
}

Options is cli.Cli {
  results as "--results SHEET", excuse as "--excuse STATION", network as "NETWORK"
}

fn main() -> u8 {
  // What's written is the plan or the diagnosis that was asked for, of the inputs that were read.
  claim before Network.parse(source) { last io.Reader.read_all returned input and source == input }
  claim before excusing.find_station(argument, network) {
    last Network.parse returned parsed
      and network == parsed
      and last cli.read<Options> returned asked
      and argument == asked.excuse
  }

  claim before plan_for(network, excused, as_sheet) {
    last Network.parse returned parsed
      and network == parsed
      and last excusing.find_station returned named
      and excused == named
      and last cli.read<Options> returned asked
      and asked.results is none
      and as_sheet == asked.sheet
  }

  claim before diagnosis_for(network, sheet_source, excused, as_sheet) {
    last Network.parse returned parsed
      and network == parsed
      and last excusing.find_station returned named
      and excused == named
      and last io.Reader.read_all returned input
      and sheet_source == input
      and last cli.read<Options> returned asked
      and asked.results is not none
      and as_sheet == asked.sheet
  }

  claim before io.write_stdout(output) {
    (last plan_for returned text and output == text)
      or (last diagnosis_for returned text and output == text)
  }

  // Standard input is read for at most one of the inputs.
  claim before io.reader_or_stdin(path) {
    path is not none or every io.reader_or_stdin(earlier) returned _ { earlier is not none }
  }

  claim io.write_stdout.calls.size <= 1
  claim never uses Stdout except [io.write_stdout, cli.read, cli.report]

  // Once the command line is accepted, it writes its output unless a stage fails, and the exit code
  // says which one did.
  claim read_options failed _
    or (result == 0 and io.write_stdout returned _)
    or (result == 1 and (Network.parse failed _ or sheet.parse failed _))
    or (result == 1 and (excusing.find_station failed _ or excusing.hand_over failed _))
    or (result == 2 and (io.reader_or_stdin failed _ or io.Reader.read_all failed _))
    or (result == 3 and io.write_stdout failed _)
    or (result == 4 and (Plan.new failed _ or old_planner.list_paths failed _))

  options = read_options() catch e { return cli.report(e) }
  source = io.reader_or_stdin(options.network.path()).read_all() catch e {
    return io.report(2, "probes: {e}")
  }

  network = Network.parse(source) catch e {
    return match e {
      json.Error(error) => io.report(1, "probes: invalid network: {error}")
      Mistake(mistake) => io.report(1, "probes: invalid network: {mistake}")
    }
  }

  excused = excusing.find_station(options.excuse, network) catch e {
    return io.report(1, "probes: {e}")
  }

  output = (if options.results is some(file) {
    diagnosis_for(network, io.reader_or_stdin(file.path()).read_all(), excused, options.sheet)
  } else {
    plan_for(network, excused, options.sheet)
  }) catch e {
    return match e {
      io.Error(error) => io.report(2, "probes: {error}")
      WrongLine(line) => io.report(1, "probes: invalid sheet: {line}")
      Refusal(refusal) => io.report(1, "probes: {refusal}")
      glue.LibraryError(error) => io.report(4, "probes: the old module failed: {error}")
      tasks.StopReport(stop) => io.report(4, "probes: the old module gave no answer: {stop}")
      WrongAnswer(wrong) => io.report(4, "probes: the old module is at fault: {wrong.message}")
    }
  }

  io.write_stdout(output) catch e { return io.report(3, "probes: the output is incomplete: {e}") }

  0
}

// cli keeps only an option's last value. Its `reject_repeats` would refuse --sheet twice as well,
// and with a List, the help would say that an option can be repeated. So uses are counted here.
fn read_options() -> Options {
  // The sheet and the network aren't both standard input. As a `where` on Options, this would be
  // reported ahead of a repeated --results.
  claim if succeeds and result.results is some(sheet_file) {
    sheet_file.path() is not none or result.network.path() is not none
  }

  options = cli.read<Options>("probes")
  arguments = Env.args()
  end = arguments.find_where(argument => argument == "--") else arguments.size
  names = arguments[..end].map(argument => argument.cut('=').0)
  if names.count(name => name == "--results") > 1 {
    fail cli.invalid("probes", "--results was given twice")
  }

  if names.count(name => name == "--excuse") > 1 {
    fail cli.invalid("probes", "--excuse was given twice")
  }

  if options.results is some(file) and file.path() is none and options.network.path() is none {
    fail cli.invalid("probes", "SHEET and NETWORK can't both be standard input")
  }

  options
}

fn plan_for(network: Network, excused: Size?, as_sheet: Bool) -> Text {
  // It's the report of this network's plan, or the sheet of its probes in the report's order, once
  // the excused station has handed its own over.
  claim before Plan.new(planned) { planned == network }
  claim if succeeds {
    last Plan.new returned plan
      and last excusing.hand_over returned sent
      and sent == excusing.hand_over(report.in_listed_order(plan.selection), excused, network)
      and result
        == if as_sheet {
          sheet.write(network, sent)
        } else {
          report.write(network, plan.old_selection, plan.selection, sent)
        }
  }

  // What's printed asks nothing of the excused station, and too much of no other.
  claim if succeeds {
    last excusing.hand_over returned sent
      and within_allowances(sent, network.allowances)
      and every probe in sent { probe.sender != excused and probe.is_possible_in(network) }
  }

  plan = Plan(network)
  sent = excusing.hand_over(report.in_listed_order(plan.selection), excused, network)
  if as_sheet { return sheet.write(network, sent) }
  report.write(network, plan.old_selection, plan.selection, sent)
}

fn diagnosis_for(network: Network, sheet_source: [u8], excused: Size?, as_sheet: Bool) -> Text {
  // The findings and the follow-ups are those of this sheet, on this network.
  claim before follow_ups.propose(asked, entries, states, passed_over) {
    asked == network
      and passed_over == excused
      and entries == sheet.parse(sheet_source, network)
      and states == Findings(entries, network.links.size).states
  }

  claim if succeeds {
    last follow_ups.propose(_, entries, _, _) returned proposed
      and result
        == if as_sheet {
          sheet.write(network, proposed)
        } else {
          diagnosis.write(network, Findings(entries, network.links.size))
            + diagnosis.write_follow_ups(network, proposed, entries.size)
        }
  }

  entries = sheet.parse(sheet_source, network)
  findings = Findings(entries, network.links.size)
  proposed = follow_ups.propose(network, entries, findings.states, excused)
  if as_sheet { return sheet.write(network, proposed) }
  diagnosis.write(network, findings) + diagnosis.write_follow_ups(network, proposed, entries.size)
}
