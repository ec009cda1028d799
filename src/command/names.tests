// Which names are the same, which are refused, and how they're printed.
import server/scenarios { CommandResult, run_command, write_file }
import ../main { with_tool }
import ./helpers { expect_refusal, expect_report, network_file, pair }

test "two links are refused if their names differ only in how an accent is typed" with scenarios {
  network = network_file(max_hops: 1, stations: [("Talca", 2), ("Linares", 0)], links: [
    ("\u{d1}uble", "Talca", "Linares"),
    ("N\u{303}uble", "Talca", "Linares"),
  ])

  expect_refusal(network, "more than one link is named \"N\u{303}uble\"")
}

test "two places are refused if their names differ by an invisible character" with scenarios {
  network = network_file(
    max_hops: 2,
    stations: [("Talca", 1), ("Linares", 0)],
    routers: ["Tal\u{200b}ca"],
    links: [("sur", "Talca", "Linares")],
  )

  expect_refusal(network, "more than one station or router is named \"Tal\u{200b}ca\"")
}

test "a name with nothing to see is refused as blank" with scenarios {
  reason = "can't be blank or have control characters"
  expect_refusal(pair.replace(`"x"`, `"\u00ad"`), "\"links[0].name\": {reason}")
  expect_refusal(
    pair.replace(`"links"`, `"routers": ["\u3164 \ufe0f"], "links"`),
    "\"routers[0]\": {reason}",
  )
}

test "a link finds its places under any spelling, and they're printed as declared" with scenarios {
  network = network_file(
    max_hops: 1,
    stations: [("\u{d1}uble", 2), ("\u{f1}uble", 0), ("Nuble", 0)],
    links: [("uno", "N\u{303}uble", "\u{f1}uble"), ("dos", "\u{d1}uble", "Nuble\u{200b}")],
  )

  expect_report(network, """
    probe  sender  receiver  links
    1      \u{d1}uble   \u{f1}uble     uno
    2      \u{d1}uble   Nuble     dos

    failed probes -> suspect links
    none -> no failure
    1 -> uno
    2 -> dos

    cost  probes  hops  links pinpointed
    old   2       2     2 of 2
    new   2       2     2 of 2

    """)
}

test "a name is quoted if it could be misread" with scenarios {
  network = network_file(max_hops: 1, stations: [("Punta Arenas", 1), ("Porvenir", 0)], links: [
    ("no failure", "Porvenir", "Punta Arenas"),
    ("ruta:9", "Punta Arenas", "Porvenir"),
  ])

  expect_report(network, """
    probe  sender          receiver  links
    1      "Punta Arenas"  Porvenir  "no failure"

    failed probes -> suspect links
    none -> ambiguous: "ruta:9", no failure
    1 -> "no failure"

    cost  probes  hops  links pinpointed
    old   1       1     1 of 2
    new   1       1     1 of 2

    """)
}

test "a sheet may respell names and exceed an allowance, but a follow-up may not" with scenarios {
  network = network_file(
    max_hops: 1,
    stations: [("Ñuble", 1), ("Talca", 1), ("Linares", 0)],
    links: [("sur", "Ñuble", "Linares"), ("ruta 5", "Ñuble", "Talca")],
  )

  night = """
    \{"sender": "N\\u0303uble", "receiver": "Linares", "links": ["sur"], "result": "failed"}

    \{"result": "failed", "links": ["ruta 5"], "sender": "Ñuble", "receiver": "Talca"}

    """

  diagnosis = """
    up: 0 of 2
    suspect: sur, "ruta 5"
    table: no row

    probe  sender  receiver  links
    3      Talca   Ñuble     "ruta 5"

    """

  with_tool(() => {
    write_file("night.jsonl", night)
    expect run_command("--results night.jsonl -", input: network)
      == CommandResult { stdout: diagnosis }
  })
}
