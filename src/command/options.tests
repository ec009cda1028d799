// Which command lines are refused.
import server/scenarios { CommandResult, run_command, write_file }
import ../main { with_tool }
import ./helpers { chile, chile_sheet, line, pair, pair_sheet }

type SheetName = first | second | standard_input
type Naming = separate | joined | bare
type NamedSheets = List<(SheetName, Naming)> where 1 <= it.size <= 3

table argument_for(sheet: SheetName) -> Str {
  :first          => "first.jsonl"
  :second         => "second.jsonl"
  :standard_input => "-"
}

// Each sheet has the only failure of one link, so the output shows which sheets were read.
table link_failed_in(sheet: SheetName) -> Str {
  :first          => "maule"
  :second         => "ruta-68"
  :standard_input => "submarino"
}

test "giving - for both inputs exits with 2" with scenarios {
  with_tool(() => {
    expect run_command("--results - -", input: chile) == CommandResult {
      exit_code: 2,
      stderr: "probes: SHEET and NETWORK can't both be standard input (see --help)\n",
    }
  })
}

test "giving --excuse twice exits with 2" with scenarios {
  with_tool(() => {
    second = each("--excuse Antofagasta", "--excuse Santiago", "--excuse=Antofagasta")
    expect run_command("--excuse Santiago {second} -", input: chile)
      == CommandResult { exit_code: 2, stderr: "probes: --excuse was given twice (see --help)\n" }
  })
}

test "giving --results twice exits with 2, even for the same sheet" with scenarios {
  with_tool(() => {
    write_file("net.json", pair)
    write_file("night.jsonl", pair_sheet("failed"))
    write_file("more.jsonl", pair_sheet("ok"))
    command = each(
      "--results night.jsonl --results more.jsonl net.json",
      "--sheet --results=night.jsonl - --results night.jsonl",
      "--results night.jsonl --results - -",
    )

    expect run_command(command, input: pair)
      == CommandResult { exit_code: 2, stderr: "probes: --results was given twice (see --help)\n" }
  })
}

test "--sheet may be repeated, and a file may be named like --excuse" with scenarios {
  with_tool(() => {
    write_file("--excuse", chile)
    expect run_command("--sheet --sheet --excuse=Valparaíso -- --excuse")
      == CommandResult { stdout: chile_sheet("pending", "pending", "pending", "pending") }
  })
}

test "every sheet that's named is read, or else the command line is refused" (
  named: NamedSheets,
  network_position: u8,
) with scenarios {
  var words = named.map(((sheet, naming)) => match naming {
    :separate => "--results {argument_for(sheet)}"
    :joined => "--results={argument_for(sheet)}"
    :bare => "{argument_for(sheet)}"
  })

  words.insert(Int(network_position) % (words.size + 1), "chile.json")

  with_tool(() => {
    write_file("first.jsonl", line("Concepción", "Santiago", "maule", "failed"))
    write_file("second.jsonl", line("Santiago", "Valparaíso", "ruta-68", "failed"))
    piped = line("Valparaíso", "Concepción", "submarino", "failed")
    ran = run_command(words.join(" "), input: piped)
    if ran.exit_code == 0 {
      suspects = ran.stdout.lines().first_where(text => text.starts_with("suspect:")) else ""
      for (sheet, _) in named { expect suspects.contains(link_failed_in(sheet)) }
    } else {
      expect ran.exit_code == 2 and ran.stdout == ""
      expect named is not [(_, :separate | :joined)]
    }
  })
}
