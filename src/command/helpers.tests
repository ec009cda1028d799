// The networks, the sheets and the expectations that the tests of the command share.
import server/scenarios { CommandResult, run_command, write_file }
import ../main { with_tool }

// The JSON of a network. A station is its name and its allowance, and a link is its name and its
// ends. The names go in as they are, so they may have JSON's escapes.
pub fn network_file(
  max_hops: Int,
  stations: [(Str, Int)],
  routers: [Str] = [],
  links: [(Str, Str, Str)],
) -> Text {
  station_list =
    stations.map(((name, allowance)) => "\{\"name\": \"{name}\", \"allowance\": {allowance}}")
  router_list = routers.map(name => "\"{name}\"")
  link_list = links.map(
    ((name, from, to)) => "\{\"name\": \"{name}\", \"from\": \"{from}\", \"to\": \"{to}\"}"
  )

  "\{\"max_hops\": {max_hops},\n"
    + " \"stations\": [{station_list.join(", ")}],\n"
    + (if routers.is_empty() { "" } else { " \"routers\": [{router_list.join(", ")}],\n" })
    + " \"links\": [{link_list.join(", ")}]}"
}

// A line of a sheet, whose links are given with spaces between them.
pub fn line(sender: Str, receiver: Str, links: Str, outcome: Str) -> Text {
  ends = "\"sender\":\"{sender}\",\"receiver\":\"{receiver}\""
  "\{{ends},\"links\":[\"{links.replace(" ", `","`)}\"],\"result\":\"{outcome}\"}\n"
}

pub const chile: [u8] = embed "../../examples/chile.json"

pub const chile_report = """
  probe  sender       receiver        links
  1      Antofagasta  Concepción      atacama, ruta-5, ruta-68, submarino
  2      Santiago     Concepción      ruta-5, costa, submarino
  3      Santiago     "Punta Arenas"  ruta-68, submarino, lagos, austral
  4      Concepción   Santiago        maule

  failed probes -> suspect links
  none -> no failure
  1 -> atacama
  1, 2 -> ruta-5
  1, 2, 3 -> submarino
  1, 3 -> ruta-68
  2 -> costa
  3 -> ambiguous: lagos, austral
  4 -> maule

  cost  probes  hops  links pinpointed
  old   6       9     6 of 8
  new   4       12    6 of 8

  """

// The example's own sheet, with these results.
pub fn chile_sheet(first: Str, second: Str, third: Str, fourth: Str) -> Text {
  line("Antofagasta", "Concepción", "atacama ruta-5 ruta-68 submarino", first)
    + line("Santiago", "Concepción", "ruta-5 costa submarino", second)
    + line("Santiago", "Punta Arenas", "ruta-68 submarino lagos austral", third)
    + line("Concepción", "Santiago", "maule", fourth)
}

pub const pair = network_file(max_hops: 1, stations: [("a", 2), ("b", 2)], links: [("x", "a", "b")])

// A line for the one link of `pair`.
pub fn pair_sheet(outcome: Str) -> Text { line("a", "b", "x", outcome) }

pub fn expect_report(network: Str, report: Str) {
  with_tool(() => {
    expect run_command("-", input: network) == CommandResult { stdout: report }
  })
}

pub fn expect_refusal(network: Str, mistake: Str) {
  with_tool(() => {
    expect run_command("-", input: network)
      == CommandResult { exit_code: 1, stderr: "probes: invalid network: {mistake}\n" }
  })
}

pub fn expect_diagnosis(night: Str, diagnosis: Str) {
  with_tool(() => {
    write_file("night.jsonl", night)
    expected = CommandResult { stdout: diagnosis }
    expect run_command("--results night.jsonl chile.json") == expected
    expect run_command("--results - chile.json", input: night) == expected
    expect run_command("--results night.jsonl -", input: chile) == expected
  })
}
