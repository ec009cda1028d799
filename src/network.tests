const sample = """
  \{"max_hops": 3,
   "stations": [\{"name": "Arica", "allowance": 2}, \{"name": "Concepción", "allowance": 0}],
   "routers": ["hub"],
   "links": [\{"name": "north", "from": "Arica", "to": "hub"},
             \{"name": "south", "from": "hub", "to": "Concepción"}]}
  """

fn parse_changed(before: Str, after: Str) -> Network {
  Network.parse(sample.replace(before, after))
}

test "stations are numbered before routers" {
  expect Network.parse(sample) == Network {
    max_hops: 3,
    places: ["Arica", "Concepción", "hub"],
    allowances: [2, 0],
    links: [Link { name: "north", from: 0, to: 2 }, Link { name: "south", from: 2, to: 1 }],
  }
}

test "two links may join the same places" {
  expect parse_changed(`"to": "Concepción"`, `"to": "Arica"`).links.size == 2
}

test "a name that's repeated or unknown is refused" {
  expect parse_changed("Concepción", "Arica") fails Mistake.repeated_place("Arica")
  expect parse_changed(`["hub"]`, `["Arica"]`) fails Mistake.repeated_place("Arica")
  expect parse_changed("south", "north") fails Mistake.repeated_link("north")
  expect parse_changed(`"to": "hub"`, `"to": "x"`) fails Mistake.unknown_place("north", "x")
  expect parse_changed(`"from": "hub"`, `"from": "x"`) fails Mistake.unknown_place("south", "x")
  expect parse_changed(`"to": "hub"`, `"to": "Arica"`) fails Mistake.same_ends("north")
}

test "a value that's out of range, or a misspelled field, is refused" {
  expect parse_changed(": 3", ": 0") fails json.Error { path: "max_hops", .. }
  expect parse_changed(": 2", ": -1") fails json.Error { path: "stations[0].allowance", .. }
  expect parse_changed("north", " ") fails json.Error { path: "links[0].name", .. }
  expect parse_changed("north", `a\nb`) fails json.Error { path: "links[0].name", .. }
  expect parse_changed("routers", "ruoters") fails json.Error { .. }
}

test "a damaged file is refused, or has links between places that exist" (at: u16, byte: u8?) {
  var source = copy sample.bytes
  index = Int(at) % source.size
  if byte is some(new_byte) { source[index] = new_byte } else { source.truncate(index) }

  network = Network.parse(source) catch _ { return }
  expect network.links.all(link => max(link.from, link.to) < network.places.size)
}
