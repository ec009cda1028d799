// Plans and diagnoses with a station excused.
import server/scenarios { CommandResult, run_command, write_file }
import ../main { with_tool }
import ./helpers { chile, chile_report, chile_sheet, line, network_file }

// The example's report with another probe list. Its table and its costs stay as they are.
fn chile_report_with(probe_list: Str) -> CommandResult {
  (_, some(rest)) = chile_report.cut_text("\n\n") else panic("the report has sections")
  CommandResult { stdout: "{probe_list}\n\n{rest}" }
}

test "an excused station's probes are sent by their receivers, under the same numbers"
    with scenarios {
  with_tool(() => {
    expect run_command("--excuse Santiago -", input: chile) == chile_report_with("""
      probe  sender          receiver    links
      1      Antofagasta     Concepción  atacama, ruta-5, ruta-68, submarino
      2      Concepción      Santiago    submarino, costa, ruta-5
      3      "Punta Arenas"  Santiago    austral, lagos, submarino, ruta-68
      4      Concepción      Santiago    maule
      """)
  })
}

test "an excused station may be respelled, and is printed as declared" with scenarios {
  with_tool(() => {
    expect run_command("--excuse Concepcio\u{301}n -", input: chile) == chile_report_with("""
      probe  sender       receiver        links
      1      Antofagasta  Concepción      atacama, ruta-5, ruta-68, submarino
      2      Santiago     Concepción      ruta-5, costa, submarino
      3      Santiago     "Punta Arenas"  ruta-68, submarino, lagos, austral
      4      Santiago     Concepción      maule
      """)
  })
}

test "excusing a station that has nothing to send changes nothing" with scenarios {
  with_tool(() => {
    expect run_command("--excuse 'Punta Arenas' -", input: chile)
      == CommandResult { stdout: chile_report }
  })
}

test "a turned probe keeps its place on the sheet" with scenarios {
  with_tool(() => {
    expect run_command("--sheet --excuse Antofagasta -", input: chile) == CommandResult {
      stdout: line("Concepción", "Antofagasta", "submarino ruta-68 ruta-5 atacama", "pending")
        + line("Santiago", "Concepción", "ruta-5 costa submarino", "pending")
        + line("Santiago", "Punta Arenas", "ruta-68 submarino lagos austral", "pending")
        + line("Concepción", "Santiago", "maule", "pending"),
    }
  })
}

test "an excused station gets no follow-up, though the sheet may have its probes" with scenarios {
  diagnosis = """
    up: 4 of 8
    suspect: atacama, ruta-68, lagos, austral
    table: ruta-68

    probe  sender       receiver        links
    5      Antofagasta  Valparaíso      atacama, costa
    6      Santiago     Valparaíso      ruta-68
    7      Concepción   "Punta Arenas"  lagos, austral

    """

  with_tool(() => {
    write_file("night.jsonl", chile_sheet("failed", "ok", "failed", "ok"))
    expect run_command("--results night.jsonl --excuse Valparaíso chile.json")
      == CommandResult { stdout: diagnosis }
    expect run_command("--sheet --results night.jsonl --excuse Antofagasta chile.json")
      == CommandResult {
        stdout: line("Valparaíso", "Antofagasta", "costa atacama", "pending")
          + line("Valparaíso", "Santiago", "ruta-68", "pending")
          + line("Concepción", "Punta Arenas", "lagos austral", "pending"),
      }
  })
}

test "an excused station's pending probe holds back a follow-up" with scenarios {
  network = network_file(max_hops: 1, stations: [("a", 3), ("b", 3), ("c", 3)], links: [
    ("ab", "a", "b"),
    ("bc", "b", "c"),
  ])

  night = line("a", "b", "ab", "failed")
    + line("b", "c", "bc", "failed")
    + line("b", "a", "ab", "pending")

  diagnosis = """
    up: 0 of 2
    suspect: ab, bc
    table: no row

    probe  sender  receiver  links
    4      c       b         bc

    """

  with_tool(() => {
    write_file("night.jsonl", night)
    expect run_command("--results night.jsonl --excuse=b -", input: network)
      == CommandResult { stdout: diagnosis }
  })
}

test "excusing a router exits with 1, before any sheet is read" with scenarios {
  with_tool(() => {
    expect run_command("{each("", "--sheet", "--results x")} --excuse 'La Serena' -", input: chile)
      == CommandResult {
        exit_code: 1,
        stderr: "probes: can't excuse La Serena: no station has that name\n",
      }
  })
}

test "a plan is refused if a receiver can't afford its turned probe, but a diagnosis isn't"
    with scenarios {
  network = network_file(max_hops: 1, stations: [("Talca", 1), ("Linares", 0)], links: [
    ("sur", "Talca", "Linares"),
  ])

  with_tool(() => {
    expect run_command("{each("", "--sheet")} --excuse Tal\u{200b}ca -", input: network)
      == CommandResult {
        exit_code: 1,
        stderr: "probes: can't excuse Talca: Linares would go over its allowance\n",
      }

    write_file("night.jsonl", line("Talca", "Linares", "sur", "failed"))
    expect run_command("--results night.jsonl --excuse Talca -", input: network)
      == CommandResult { stdout: "up: 0 of 1\nsuspect: sur\ntable: sur\n" }
  })
}
