// What a night's results say about the links, and the follow-ups that they lead to.
import server/scenarios { CommandResult, run_command, write_file }
import ../main { with_tool }
import ./helpers { chile_sheet, expect_diagnosis, line, network_file }

test "two links are found to be down, though the table has no row for them" with scenarios {
  night = chile_sheet("failed", "ok", "failed", "failed")
    + line("Antofagasta", "Valparaíso", "atacama costa", "ok")
    + line("Valparaíso", "Santiago", "ruta-68", "failed")
    + line("Santiago", "Concepción", "maule", "failed")
    + line("Concepción", "Punta Arenas", "lagos austral", "ok")

  expect_diagnosis(night, "up: 6 of 8\ndown: ruta-68, maule\ntable: no row\n")
}

test "a lost probe is a stray, and a suspect may be waiting for a pending one" with scenarios {
  night = line("Antofagasta", "Concepción", "atacama ruta-5 ruta-68 submarino", "ok")
    + line("Santiago", "Concepción", "ruta-5 costa submarino", "failed")
    + line("Santiago", "Punta Arenas", "ruta-68 submarino lagos austral", "pending")
    + line("Santiago", "Valparaíso", "ruta-68", "failed")
    + line("Valparaíso", "Antofagasta", "costa atacama", "pending")

  expect_diagnosis(night, """
    up: 4 of 8
    suspect: costa
    unchecked: maule, lagos, austral
    stray: 4
    table: no row

    """)
}

test "links that every path crosses together stay suspects" with scenarios {
  night = chile_sheet("ok", "ok", "failed", "ok")
    + line("Concepción", "Punta Arenas", "lagos austral", "failed")
  expect_diagnosis(night, "up: 6 of 8\nsuspect: lagos, austral\ntable: ambiguous: lagos, austral\n")
}

test "follow-ups are listed after the diagnosis, numbered on from the sheet" with scenarios {
  expect_diagnosis(chile_sheet("failed", "ok", "failed", "ok"), """
    up: 4 of 8
    suspect: atacama, ruta-68, lagos, austral
    table: ruta-68

    probe  sender       receiver        links
    5      Antofagasta  Valparaíso      atacama, costa
    6      Valparaíso   Santiago        ruta-68
    7      Concepción   "Punta Arenas"  lagos, austral

    """)
}

test "in a chain, every link is a suspect once each probe to the last station fails"
    with scenarios {
  network = network_file(
    max_hops: 3,
    stations: [("s0", 2), ("s1", 2), ("s2", 2), ("s3", 2)],
    links: [("l0", "s0", "s1"), ("l1", "s1", "s2"), ("l2", "s2", "s3")],
  )

  night = line("s0", "s3", "l0 l1 l2", "failed")
    + line("s1", "s3", "l1 l2", "failed")
    + line("s2", "s3", "l2", "failed")

  diagnosis = """
    up: 0 of 3
    suspect: l0, l1, l2
    table: l2

    probe  sender  receiver  links
    4      s0      s1        l0
    5      s1      s2        l1
    6      s2      s3        l2

    """

  with_tool(() => {
    write_file("night.jsonl", night)
    expect run_command("--results night.jsonl -", input: network)
      == CommandResult { stdout: diagnosis }
  })
}

// Paths are ruled out 64 at a time, and those of s9 are the last nine of 90.
test "a path that's sure to fail is passed over, however late it's listed" with scenarios {
  names: List<(Text, Text)> = List.filled_by(10, at => ("s{at}", "l{at}"))
  network = network_file(
    max_hops: 2,
    stations: names.map(((station, _)) => (station[..], if station == "s9" { 5 } else { 0 })),
    routers: ["r"],
    links: names.map(((station, link)) => (link[..], station[..], "r")),
  )

  diagnosis = """
    up: 0 of 10
    suspect: l0, l9
    unchecked: l1, l2, l3, l4, l5, l6, l7, l8
    table: ambiguous: l0, l9

    probe  sender  receiver  links
    3      s9      s1        l9, l1

    """

  with_tool(() => {
    write_file("night.jsonl", line("s9", "s0", "l9 l0", "failed").repeat(2))
    expect run_command("--results night.jsonl -", input: network)
      == CommandResult { stdout: diagnosis }
  })
}
