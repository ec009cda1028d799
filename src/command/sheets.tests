// The sheets that are printed, and which ones are read or refused.
import server/scenarios { CommandResult, run_command, write_file }
import ../main { with_tool }
import ./helpers { chile, chile_sheet, line, network_file, pair, pair_sheet }

test "the sheet has the report's probes, in the same order" with scenarios {
  with_tool(() => {
    expect run_command("--sheet -", input: chile)
      == CommandResult { stdout: chile_sheet("pending", "pending", "pending", "pending") }
  })
}

test "with both options, only the follow-ups are printed, as pending lines" with scenarios {
  with_tool(() => {
    command = "--sheet --results - chile.json"
    expect run_command(command, input: chile_sheet("failed", "failed", "ok", "ok"))
      == CommandResult {
        stdout: line("Antofagasta", "Valparaíso", "atacama costa", "pending")
          + line("Valparaíso", "Santiago", "costa ruta-5", "pending"),
      }

    expect run_command(command, input: chile_sheet("ok", "ok", "ok", "ok")) == CommandResult {}
  })
}

test "a sheet may be saved as on Windows, and a line that's there twice counts twice"
    with scenarios {
  network = network_file(
    max_hops: 2,
    stations: [("a", 2), ("b", 2), ("c", 2)],
    routers: ["r"],
    links: [("la", "a", "r"), ("lb", "b", "r"), ("lc", "c", "r")],
  )

  night = line("a", "c", "la lc", "ok") + line("b", "a", "lb la", "failed").repeat(2)
  with_tool(() => {
    write_file("net.json", network)
    expect run_command("--results - net.json", input: "\u{feff}" + night.replace("\n", "\r\n\r\n"))
      == CommandResult { stdout: "up: 2 of 3\ndown: lb\ntable: lb\n" }
  })
}

test "a wrong line exits with 1, and is named by its number" with scenarios {
  night = line("Concepción", "Santiago", "maule", "ok")
    + "\n"
    + line("Antofagasta", "Concepción", "atacama maule", "failed")
  with_tool(() => {
    expect run_command("--results - chile.json", input: night) == CommandResult {
      exit_code: 1,
      stderr: "probes: invalid sheet: line 3: the links aren't a possible path from the sender to the receiver\n",
    }
  })
}

test "a misspelled or extra field is blamed on its own line alone" with scenarios {
  (wrong, reason) = each(
    (`"reslt"`, "reslt isn't allowed here. Did you mean result?"),
    (`"note":"late","result"`, "the name at column 44 isn't allowed here"),
  )

  with_tool(() => {
    right = pair_sheet("ok")
    write_file("night.jsonl", right + "\n" + right.replace(`"result"`, wrong))
    expect run_command("--results night.jsonl -", input: pair)
      == CommandResult { exit_code: 1, stderr: "probes: invalid sheet: line 3: {reason}\n" }
  })
}
