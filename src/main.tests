// These tests run the real main, with the real Python module, on a simulated machine.
import sim
import system { FakeDisk, FakeEnv, FakeLog, FakeStdout }
import server/scenarios { CommandResult, run_command, start_command, write_file }
import ./old_planner { OldPlanner, PythonAnswer }
import ./probes { Probe }
import ./samples { probe }

const chile: [u8] = embed "../examples/chile.json"

const chile_report = """
  probe  sender       receiver        links
  1      Antofagasta  Concepción      atacama, ruta-5, ruta-68, submarino
  2      Santiago     Concepción      ruta-5, costa, submarino
  3      Santiago     "Punta Arenas"  ruta-68, submarino, lagos, austral
  4      Concepción   Santiago        maule

  failed probes -> suspect links
  none -> no failure
  1 -> atacama
  1, 2 -> ruta-5
  1, 2, 3 -> submarino
  1, 3 -> ruta-68
  2 -> costa
  3 -> ambiguous: lagos, austral
  4 -> maule

  cost  probes  hops  links pinpointed
  old   6       9     6 of 8
  new   4       12    6 of 8

  """

// The JSON of a network. A station is its name and its allowance, and a link is its name and its
// ends. The names go in as they are, so they may have JSON's escapes.
fn network_file(
  max_hops: Int,
  stations: [(Str, Int)],
  routers: [Str] = [],
  links: [(Str, Str, Str)],
) -> Text {
  station_list =
    stations.map(((name, allowance)) => "\{\"name\": \"{name}\", \"allowance\": {allowance}}")
  router_list = routers.map(name => "\"{name}\"")
  link_list = links.map(
    ((name, from, to)) => "\{\"name\": \"{name}\", \"from\": \"{from}\", \"to\": \"{to}\"}"
  )

  "\{\"max_hops\": {max_hops},\n"
    + " \"stations\": [{station_list.join(", ")}],\n"
    + (if routers.is_empty() { "" } else { " \"routers\": [{router_list.join(", ")}],\n" })
    + " \"links\": [{link_list.join(", ")}]}"
}

fn with_tool(scene: fn()) {
  scenarios.run(main, autostart: false, files: [("chile.json", chile)], scene)
}

test "the example is read from a file or from standard input" with scenarios {
  with_tool(() => {
    expect run_command("chile.json") == CommandResult { stdout: chile_report }
    expect run_command("-", input: chile) == CommandResult { stdout: chile_report }
  })
}

test "an invalid network exits with 1, and a missing one with 2" with scenarios {
  with_tool(() => {
    expect run_command("-", input: `{"max_hops": 1}`) == CommandResult {
      exit_code: 1,
      stderr: "probes: invalid network: \"stations\": is needed\n",
    }

    expect run_command("-", input: chile.replace("costa", "maule")) == CommandResult {
      exit_code: 1,
      stderr: "probes: invalid network: more than one link is named maule\n",
    }

    expect run_command("x")
      == CommandResult { exit_code: 2, stderr: "probes: \"x\": no such file or folder\n" }
  })
}

test "lost output exits with 3" with scenarios {
  with_tool(() => {
    process = start_command("chile.json")
    process.close_output()
    expect process.wait_for_exit(1m) == 3
  })
}

type BrokenPlanner = raises | dies | answers_wrongly

BrokenPlanner is OldPlanner {
  fn list_and_select(self, _network: Network) -> PythonAnswer fails glue.LibraryError {
    if self is :raises { fail glue.LibraryError { message: "MemoryError" } }
    if self is :dies { panic("the library's process ended") }
    PythonAnswer { paths: [], selected: [0] }
  }

  // Unless it raises or dies, it lists a path that has no links.
  fn list_paths(self, network: Network) -> List<Probe> fails glue.LibraryError {
    _ = @list_and_select(network)
    [probe(0, 1, [])]
  }
}

test "if the old module goes wrong, it exits with 4 and prints no probes"
    with Env = FakeEnv.new(),
      Fs, Disk = FakeDisk.new(),
      Log = FakeLog.new(),
      Stdout, Console = FakeStdout.new() {
  sim.allow_panics(1)  // That's how a call of foreign code ends if its process dies.
  Fs.files["chile.json"] = chile
  Env.arguments = ["chile.json"]
  with OldPlanner = each(BrokenPlanner.all) { expect main() == 4 }
  expect Stdout.out.is_empty() and Log.lines.size == 1
}

fn expect_report(network: Str, report: Str) {
  with_tool(() => {
    expect run_command("-", input: network) == CommandResult { stdout: report }
  })
}

test "a probe is turned round so that its sender can watch another link" with scenarios {
  network = network_file(
    max_hops: 1,
    stations: [("Iquique", 1), ("Arica", 1), ("Calama", 0)],
    links: [("pampa", "Arica", "Iquique"), ("loa", "Iquique", "Calama")],
  )

  expect_report(network, """
    probe  sender   receiver  links
    1      Iquique  Calama    loa
    2      Arica    Iquique   pampa

    failed probes -> suspect links
    none -> no failure
    1 -> loa
    2 -> pampa

    cost  probes  hops  links pinpointed
    old   1       1     1 of 2
    new   2       2     2 of 2

    """)
}

test "freeing an allowance may take a chain of turned probes" with scenarios {
  network = network_file(
    max_hops: 1,
    stations: [("Taltal", 1), ("Calama", 1), ("Iquique", 1), ("Arica", 1), ("Caldera", 0)],
    links: [
      ("pampa", "Arica", "Iquique"),
      ("loa", "Iquique", "Calama"),
      ("salar", "Calama", "Taltal"),
      ("costa", "Taltal", "Caldera"),
    ],
  )

  expect_report(network, """
    probe  sender   receiver  links
    1      Taltal   Caldera   costa
    2      Calama   Taltal    salar
    3      Iquique  Calama    loa
    4      Arica    Iquique   pampa

    failed probes -> suspect links
    none -> no failure
    1 -> costa
    2 -> salar
    3 -> loa
    4 -> pampa

    cost  probes  hops  links pinpointed
    old   3       3     3 of 4
    new   4       4     4 of 4

    """)
}

test "a turned probe crosses its links in reverse order" with scenarios {
  network = network_file(
    max_hops: 2,
    stations: [("Talca", 1), ("Temuco", 0), ("Santiago", 1)],
    routers: ["Linares", "Rancagua"],
    links: [
      ("norte", "Rancagua", "Talca"),
      ("maipo", "Santiago", "Rancagua"),
      ("malleco", "Temuco", "Linares"),
      ("sur", "Talca", "Linares"),
    ],
  )

  expect_report(network, """
    probe  sender    receiver  links
    1      Talca     Temuco    sur, malleco
    2      Santiago  Talca     maipo, norte

    failed probes -> suspect links
    none -> no failure
    1 -> ambiguous: malleco, sur
    2 -> ambiguous: norte, maipo

    cost  probes  hops  links pinpointed
    old   1       2     0 of 4
    new   2       4     0 of 4

    """)
}

test "allowance that no turned probe can reach stays spare" with scenarios {
  network = network_file(
    max_hops: 1,
    stations: [("Iquique", 1), ("Arica", 0), ("Calama", 0), ("Castro", 5), ("Ancud", 0)],
    links: [
      ("pampa", "Arica", "Iquique"),
      ("loa", "Iquique", "Calama"),
      ("isla", "Castro", "Ancud"),
    ],
  )

  expect_report(network, """
    probe  sender   receiver  links
    1      Iquique  Arica     pampa
    2      Castro   Ancud     isla

    failed probes -> suspect links
    none -> ambiguous: loa, no failure
    1 -> pampa
    2 -> isla

    cost  probes  hops  links pinpointed
    old   2       2     2 of 3
    new   2       2     2 of 3

    """)
}

test "a station may be relieved of several probes" with scenarios {
  network = network_file(
    max_hops: 1,
    stations: [("Santiago", 2), ("Talca", 1), ("Ovalle", 1), ("Mendoza", 0), ("Quintero", 0)],
    links: [
      ("sur", "Santiago", "Talca"),
      ("norte", "Santiago", "Ovalle"),
      ("andes", "Santiago", "Mendoza"),
      ("costa", "Santiago", "Quintero"),
    ],
  )

  expect_report(network, """
    probe  sender    receiver  links
    1      Santiago  Mendoza   andes
    2      Santiago  Quintero  costa
    3      Talca     Santiago  sur
    4      Ovalle    Santiago  norte

    failed probes -> suspect links
    none -> no failure
    1 -> andes
    2 -> costa
    3 -> sur
    4 -> norte

    cost  probes  hops  links pinpointed
    old   2       2     2 of 4
    new   4       4     4 of 4

    """)
}

test "a probe is exchanged for one that watches another link too" with scenarios {
  network = network_file(
    max_hops: 2,
    stations: [("a", 0), ("b", 0), ("c", 1), ("d", 0), ("e", 2)],
    links: [("ab", "a", "b"), ("be", "b", "e"), ("cd", "c", "d"), ("bc", "b", "c")],
  )

  expect_report(network, """
    probe  sender  receiver  links
    1      c       d         cd
    2      e       a         be, ab
    3      e       c         be, bc

    failed probes -> suspect links
    none -> no failure
    1 -> cd
    2 -> ab
    2, 3 -> be
    3 -> bc

    cost  probes  hops  links pinpointed
    old   3       4     3 of 4
    new   3       5     4 of 4

    """)
}

fn expect_refusal(network: Str, mistake: Str) {
  with_tool(() => {
    expect run_command("-", input: network)
      == CommandResult { exit_code: 1, stderr: "probes: invalid network: {mistake}\n" }
  })
}

test "two links are refused if their names differ only in how an accent is typed" with scenarios {
  network = network_file(max_hops: 1, stations: [("Talca", 2), ("Linares", 0)], links: [
    ("\u{d1}uble", "Talca", "Linares"),
    ("N\u{303}uble", "Talca", "Linares"),
  ])

  expect_refusal(network, "more than one link is named \"N\u{303}uble\"")
}

test "two places are refused if their names differ by an invisible character" with scenarios {
  network = network_file(
    max_hops: 2,
    stations: [("Talca", 1), ("Linares", 0)],
    routers: ["Tal\u{200b}ca"],
    links: [("sur", "Talca", "Linares")],
  )

  expect_refusal(network, "more than one station or router is named \"Tal\u{200b}ca\"")
}

test "a link finds its places under any spelling, and they're printed as declared" with scenarios {
  network = network_file(
    max_hops: 1,
    stations: [("\u{d1}uble", 2), ("\u{f1}uble", 0), ("Nuble", 0)],
    links: [("uno", "N\u{303}uble", "\u{f1}uble"), ("dos", "\u{d1}uble", "Nuble\u{200b}")],
  )

  expect_report(network, """
    probe  sender  receiver  links
    1      \u{d1}uble   \u{f1}uble     uno
    2      \u{d1}uble   Nuble     dos

    failed probes -> suspect links
    none -> no failure
    1 -> uno
    2 -> dos

    cost  probes  hops  links pinpointed
    old   2       2     2 of 2
    new   2       2     2 of 2

    """)
}

// A line of a sheet, whose links are given with spaces between them.
fn line(sender: Str, receiver: Str, links: Str, outcome: Str) -> Text {
  ends = "\"sender\":\"{sender}\",\"receiver\":\"{receiver}\""
  "\{{ends},\"links\":[\"{links.replace(" ", `","`)}\"],\"result\":\"{outcome}\"}\n"
}

// The example's own sheet, with these results.
fn chile_sheet(first: Str, second: Str, third: Str, fourth: Str) -> Text {
  line("Antofagasta", "Concepción", "atacama ruta-5 ruta-68 submarino", first)
    + line("Santiago", "Concepción", "ruta-5 costa submarino", second)
    + line("Santiago", "Punta Arenas", "ruta-68 submarino lagos austral", third)
    + line("Concepción", "Santiago", "maule", fourth)
}

test "the sheet has the report's probes, in the same order" with scenarios {
  with_tool(() => {
    expect run_command("--sheet -", input: chile)
      == CommandResult { stdout: chile_sheet("pending", "pending", "pending", "pending") }
  })
}

fn expect_diagnosis(night: Str, diagnosis: Str) {
  with_tool(() => {
    write_file("night.jsonl", night)
    expected = CommandResult { stdout: diagnosis }
    expect run_command("--results night.jsonl chile.json") == expected
    expect run_command("--results - chile.json", input: night) == expected
    expect run_command("--results night.jsonl -", input: chile) == expected
  })
}

test "two links are found to be down, though the table has no row for them" with scenarios {
  night = chile_sheet("failed", "ok", "failed", "failed")
    + line("Antofagasta", "Valparaíso", "atacama costa", "ok")
    + line("Valparaíso", "Santiago", "ruta-68", "failed")
    + line("Santiago", "Concepción", "maule", "failed")
    + line("Concepción", "Punta Arenas", "lagos austral", "ok")

  expect_diagnosis(night, "up: 6 of 8\ndown: ruta-68, maule\ntable: no row\n")
}

test "a lost probe is a stray, and a suspect may be waiting for a pending one" with scenarios {
  night = line("Antofagasta", "Concepción", "atacama ruta-5 ruta-68 submarino", "ok")
    + line("Santiago", "Concepción", "ruta-5 costa submarino", "failed")
    + line("Santiago", "Punta Arenas", "ruta-68 submarino lagos austral", "pending")
    + line("Santiago", "Valparaíso", "ruta-68", "failed")
    + line("Valparaíso", "Antofagasta", "costa atacama", "pending")

  expect_diagnosis(night, """
    up: 4 of 8
    suspect: costa
    unchecked: maule, lagos, austral
    stray: 4
    table: no row

    """)
}

test "links that every path crosses together stay suspects" with scenarios {
  night = chile_sheet("ok", "ok", "failed", "ok")
    + line("Concepción", "Punta Arenas", "lagos austral", "failed")
  expect_diagnosis(night, "up: 6 of 8\nsuspect: lagos, austral\ntable: ambiguous: lagos, austral\n")
}

test "a wrong line exits with 1, and is named by its number" with scenarios {
  night = line("Concepción", "Santiago", "maule", "ok")
    + "\n"
    + line("Antofagasta", "Concepción", "atacama maule", "failed")
  with_tool(() => {
    expect run_command("--results - chile.json", input: night) == CommandResult {
      exit_code: 1,
      stderr: "probes: invalid sheet: line 3: the links aren't a possible path from the sender to the receiver\n",
    }
  })
}

test "an unreadable sheet exits with 2, and so does - for both inputs" with scenarios {
  with_tool(() => {
    expect run_command("--results x chile.json")
      == CommandResult { exit_code: 2, stderr: "probes: \"x\": no such file or folder\n" }
    expect run_command("--results - -", input: chile) == CommandResult {
      exit_code: 2,
      stderr: "probes: SHEET and NETWORK can't both be standard input (see --help)\n",
    }
  })
}

test "follow-ups are listed after the diagnosis, numbered on from the sheet" with scenarios {
  expect_diagnosis(chile_sheet("failed", "ok", "failed", "ok"), """
    up: 4 of 8
    suspect: atacama, ruta-68, lagos, austral
    table: ruta-68

    probe  sender       receiver        links
    5      Antofagasta  Valparaíso      atacama, costa
    6      Valparaíso   Santiago        ruta-68
    7      Concepción   "Punta Arenas"  lagos, austral

    """)
}

test "with both options, only the follow-ups are printed, as pending lines" with scenarios {
  with_tool(() => {
    command = "--sheet --results - chile.json"
    expect run_command(command, input: chile_sheet("failed", "failed", "ok", "ok"))
      == CommandResult {
        stdout: line("Antofagasta", "Valparaíso", "atacama costa", "pending")
          + line("Valparaíso", "Santiago", "costa ruta-5", "pending"),
      }

    expect run_command(command, input: chile_sheet("ok", "ok", "ok", "ok")) == CommandResult {}
  })
}

test "a sheet may respell names and exceed an allowance, but a follow-up may not" with scenarios {
  network = network_file(
    max_hops: 1,
    stations: [("Ñuble", 1), ("Talca", 1), ("Linares", 0)],
    links: [("sur", "Ñuble", "Linares"), ("ruta 5", "Ñuble", "Talca")],
  )

  night = """
    \{"sender": "N\\u0303uble", "receiver": "Linares", "links": ["sur"], "result": "failed"}

    \{"result": "failed", "links": ["ruta 5"], "sender": "Ñuble", "receiver": "Talca"}

    """

  diagnosis = """
    up: 0 of 2
    suspect: sur, "ruta 5"
    table: no row

    probe  sender  receiver  links
    3      Talca   Ñuble     "ruta 5"

    """

  with_tool(() => {
    write_file("night.jsonl", night)
    expect run_command("--results night.jsonl -", input: network)
      == CommandResult { stdout: diagnosis }
  })
}

test "if the old module goes wrong, only a diagnosis that needs follow-ups exits with 4"
    with Env = FakeEnv.new(),
      Fs, Disk = FakeDisk.new(),
      Log = FakeLog.new(),
      Stdout, Console = FakeStdout.new() {
  sim.allow_panics(1)
  Fs.files["chile.json"] = chile
  Env.arguments = ["--results", "night.jsonl", "chile.json"]
  with OldPlanner = each(BrokenPlanner.all) {
    Fs.files["night.jsonl"] = chile_sheet("ok", "ok", "ok", "failed").into_bytes()
    expect main() == 4
    expect Stdout.out.is_empty() and Log.lines.size == 1

    Fs.files["night.jsonl"] = chile_sheet("ok", "ok", "ok", "ok").into_bytes()
    expect main() == 0
  }
}

// The example's report with another probe list. Its table and its costs stay as they are.
fn chile_report_with(probe_list: Str) -> CommandResult {
  (_, some(rest)) = chile_report.cut_text("\n\n") else panic("the report has sections")
  CommandResult { stdout: "{probe_list}\n\n{rest}" }
}

test "an excused station's probes are sent by their receivers, under the same numbers"
    with scenarios {
  with_tool(() => {
    expect run_command("--excuse Santiago -", input: chile) == chile_report_with("""
      probe  sender          receiver    links
      1      Antofagasta     Concepción  atacama, ruta-5, ruta-68, submarino
      2      Concepción      Santiago    submarino, costa, ruta-5
      3      "Punta Arenas"  Santiago    austral, lagos, submarino, ruta-68
      4      Concepción      Santiago    maule
      """)
  })
}

test "an excused station may be respelled, and is printed as declared" with scenarios {
  with_tool(() => {
    expect run_command("--excuse Concepcio\u{301}n -", input: chile) == chile_report_with("""
      probe  sender       receiver        links
      1      Antofagasta  Concepción      atacama, ruta-5, ruta-68, submarino
      2      Santiago     Concepción      ruta-5, costa, submarino
      3      Santiago     "Punta Arenas"  ruta-68, submarino, lagos, austral
      4      Santiago     Concepción      maule
      """)
  })
}

test "excusing a station that has nothing to send changes nothing" with scenarios {
  with_tool(() => {
    expect run_command("--excuse 'Punta Arenas' -", input: chile)
      == CommandResult { stdout: chile_report }
  })
}

test "a turned probe keeps its place on the sheet" with scenarios {
  with_tool(() => {
    expect run_command("--sheet --excuse Antofagasta -", input: chile) == CommandResult {
      stdout: line("Concepción", "Antofagasta", "submarino ruta-68 ruta-5 atacama", "pending")
        + line("Santiago", "Concepción", "ruta-5 costa submarino", "pending")
        + line("Santiago", "Punta Arenas", "ruta-68 submarino lagos austral", "pending")
        + line("Concepción", "Santiago", "maule", "pending"),
    }
  })
}

test "an excused station gets no follow-up, though the sheet may have its probes" with scenarios {
  diagnosis = """
    up: 4 of 8
    suspect: atacama, ruta-68, lagos, austral
    table: ruta-68

    probe  sender       receiver        links
    5      Antofagasta  Valparaíso      atacama, costa
    6      Santiago     Valparaíso      ruta-68
    7      Concepción   "Punta Arenas"  lagos, austral

    """

  with_tool(() => {
    write_file("night.jsonl", chile_sheet("failed", "ok", "failed", "ok"))
    expect run_command("--results night.jsonl --excuse Valparaíso chile.json")
      == CommandResult { stdout: diagnosis }
    expect run_command("--sheet --results night.jsonl --excuse Antofagasta chile.json")
      == CommandResult {
        stdout: line("Valparaíso", "Antofagasta", "costa atacama", "pending")
          + line("Valparaíso", "Santiago", "ruta-68", "pending")
          + line("Concepción", "Punta Arenas", "lagos austral", "pending"),
      }
  })
}

test "excusing a router exits with 1, before any sheet is read" with scenarios {
  with_tool(() => {
    expect run_command("{each("", "--sheet", "--results x")} --excuse 'La Serena' -", input: chile)
      == CommandResult {
        exit_code: 1,
        stderr: "probes: can't excuse La Serena: no station has that name\n",
      }
  })
}

test "a plan is refused if a receiver can't afford its turned probe, but a diagnosis isn't"
    with scenarios {
  network = network_file(max_hops: 1, stations: [("Talca", 1), ("Linares", 0)], links: [
    ("sur", "Talca", "Linares"),
  ])

  with_tool(() => {
    expect run_command("{each("", "--sheet")} --excuse Tal\u{200b}ca -", input: network)
      == CommandResult {
        exit_code: 1,
        stderr: "probes: can't excuse Talca: Linares would go over its allowance\n",
      }

    write_file("night.jsonl", line("Talca", "Linares", "sur", "failed"))
    expect run_command("--results night.jsonl --excuse Talca -", input: network)
      == CommandResult { stdout: "up: 0 of 1\nsuspect: sur\ntable: sur\n" }
  })
}

test "giving --excuse twice exits with 2" with scenarios {
  with_tool(() => {
    second = each("--excuse Antofagasta", "--excuse Santiago", "--excuse=Antofagasta")
    expect run_command("--excuse Santiago {second} -", input: chile)
      == CommandResult { exit_code: 2, stderr: "probes: --excuse was given twice (see --help)\n" }
  })
}

test "--sheet may be repeated, and a file may be named like --excuse" with scenarios {
  with_tool(() => {
    write_file("--excuse", chile)
    expect run_command("--sheet --sheet --excuse=Valparaíso -- --excuse")
      == CommandResult { stdout: chile_sheet("pending", "pending", "pending", "pending") }
  })
}

// A line for the one link of `pair`.
fn pair_sheet(outcome: Str) -> Text { line("a", "b", "x", outcome) }

const pair = network_file(max_hops: 1, stations: [("a", 2), ("b", 2)], links: [("x", "a", "b")])

test "giving --results twice exits with 2, even for the same sheet" with scenarios {
  with_tool(() => {
    write_file("net.json", pair)
    write_file("night.jsonl", pair_sheet("failed"))
    write_file("more.jsonl", pair_sheet("ok"))
    command = each(
      "--results night.jsonl --results more.jsonl net.json",
      "--sheet --results=night.jsonl - --results night.jsonl",
      "--results night.jsonl --results - -",
    )

    expect run_command(command, input: pair)
      == CommandResult { exit_code: 2, stderr: "probes: --results was given twice (see --help)\n" }
  })
}

type SheetName = first | second | standard_input
type Naming = separate | joined | bare
type NamedSheets = List<(SheetName, Naming)> where 1 <= it.size <= 3

table argument_for(sheet: SheetName) -> Str {
  :first          => "first.jsonl"
  :second         => "second.jsonl"
  :standard_input => "-"
}

// Each sheet has the only failure of one link, so the output shows which sheets were read.
table link_failed_in(sheet: SheetName) -> Str {
  :first          => "maule"
  :second         => "ruta-68"
  :standard_input => "submarino"
}

test "every sheet that's named is read, or else the command line is refused" (
  named: NamedSheets,
  network_position: u8,
) with scenarios {
  var words = named.map(((sheet, naming)) => match naming {
    :separate => "--results {argument_for(sheet)}"
    :joined => "--results={argument_for(sheet)}"
    :bare => "{argument_for(sheet)}"
  })

  words.insert(Int(network_position) % (words.size + 1), "chile.json")

  with_tool(() => {
    write_file("first.jsonl", line("Concepción", "Santiago", "maule", "failed"))
    write_file("second.jsonl", line("Santiago", "Valparaíso", "ruta-68", "failed"))
    piped = line("Valparaíso", "Concepción", "submarino", "failed")
    ran = run_command(words.join(" "), input: piped)
    if ran.exit_code == 0 {
      suspects = ran.stdout.lines().first_where(text => text.starts_with("suspect:")) else ""
      for (sheet, _) in named { expect suspects.contains(link_failed_in(sheet)) }
    } else {
      expect ran.exit_code == 2 and ran.stdout == ""
      expect named is not [(_, :separate | :joined)]
    }
  })
}

test "a misspelled or extra field is blamed on its own line alone" with scenarios {
  (wrong, reason) = each(
    (`"reslt"`, "reslt isn't allowed here. Did you mean result?"),
    (`"note":"late","result"`, "the name at column 44 isn't allowed here"),
  )

  with_tool(() => {
    right = pair_sheet("ok")
    write_file("night.jsonl", right + "\n" + right.replace(`"result"`, wrong))
    expect run_command("--results night.jsonl -", input: pair)
      == CommandResult { exit_code: 1, stderr: "probes: invalid sheet: line 3: {reason}\n" }
  })
}

test "in a chain, every link is a suspect once each probe to the last station fails"
    with scenarios {
  network = network_file(
    max_hops: 3,
    stations: [("s0", 2), ("s1", 2), ("s2", 2), ("s3", 2)],
    links: [("l0", "s0", "s1"), ("l1", "s1", "s2"), ("l2", "s2", "s3")],
  )

  night = line("s0", "s3", "l0 l1 l2", "failed")
    + line("s1", "s3", "l1 l2", "failed")
    + line("s2", "s3", "l2", "failed")

  diagnosis = """
    up: 0 of 3
    suspect: l0, l1, l2
    table: l2

    probe  sender  receiver  links
    4      s0      s1        l0
    5      s1      s2        l1
    6      s2      s3        l2

    """

  with_tool(() => {
    write_file("night.jsonl", night)
    expect run_command("--results night.jsonl -", input: network)
      == CommandResult { stdout: diagnosis }
  })
}

test "a name with nothing to see is refused as blank" with scenarios {
  reason = "can't be blank or have control characters"
  expect_refusal(pair.replace(`"x"`, `"\u00ad"`), "\"links[0].name\": {reason}")
  expect_refusal(
    pair.replace(`"links"`, `"routers": ["\u3164 \ufe0f"], "links"`),
    "\"routers[0]\": {reason}",
  )
}
