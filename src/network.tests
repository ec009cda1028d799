const sample = """
  \{"max_hops": 3,
   "stations": [\{"name": "Arica", "allowance": 2}, \{"name": "Concepción", "allowance": 0}],
   "routers": ["hub"],
   "links": [\{"name": "north", "from": "Arica", "to": "hub"},
             \{"name": "south", "from": "hub", "to": "Concepción"}]}
  """

fn parse_changed(before: Str, after: Str) -> Network {
  Network.parse(sample.replace(before, after))
}

test "stations are numbered before routers" {
  expect Network.parse(sample) == Network {
    max_hops: 3,
    places: ["Arica", "Concepción", "hub"],
    allowances: [2, 0],
    links: [Link { name: "north", from: 0, to: 2 }, Link { name: "south", from: 2, to: 1 }],
  }
}

test "two links may join the same places" {
  expect parse_changed(`"to": "Concepción"`, `"to": "Arica"`).links.size == 2
}

test "a name that's repeated or unknown is refused" {
  expect parse_changed("Concepción", "Arica") fails Mistake.repeated_place("Arica")
  expect parse_changed(`["hub"]`, `["Arica"]`) fails Mistake.repeated_place("Arica")
  expect parse_changed("south", "north") fails Mistake.repeated_link("north")
  expect parse_changed(`"to": "hub"`, `"to": "x"`) fails Mistake.unknown_place("north", "x")
  expect parse_changed(`"from": "hub"`, `"from": "x"`) fails Mistake.unknown_place("south", "x")
  expect parse_changed(`"to": "hub"`, `"to": "Arica"`) fails Mistake.same_ends("north")
}

// The spellings in a row are all one name, and no two rows have the same name.
const spellings: List<List<Text>> = [
  ["\u{d1}uble", "N\u{303}uble", "N\u{34f}\u{303}uble", "\u{feff}\u{d1}u\u{ad}ble\u{200b}"],
  ["\u{f1}uble", "n\u{303}uble\u{e0041}"],
  ["Nuble", "Nu\u{200d}ble\u{fe0f}", "Nuble\u{3164}"],
  ["Nuble "],
  ["Nubl\u{435}"],   // This ends with a Cyrillic letter.
  ["\u{ff2e}uble"],  // Only the compatibility forms make this an N.
  ["\u{c5}", "\u{212b}", "A\u{30a}"],
  ["q\u{307}\u{323}", "q\u{323}\u{307}"],
  ["\u{d55c}", "\u{1112}\u{1161}\u{11ab}"],
  ["\u{2800}", "\u{ad}\u{2800}"],  // This only looks empty, so it isn't blank.
]

fn for_each_pair_of_spellings(check: fn(Str, Str, Bool)) {
  for row, names in spellings {
    for other_row, others in spellings {
      for name in names {
        for other in others { check(name, other, row == other_row) }
      }
    }
  }
}

test "two places, or two links, are refused exactly when they have the same name" {
  for_each_pair_of_spellings((a, b, is_same) => {
    stations = sample.replace("Arica", a).replace("Concepción", b)
    router = sample.replace("Arica", a).replace("hub", b)
    links = sample.replace("north", a).replace("south", b)
    if is_same {
      expect Network.parse(stations) fails Mistake.repeated_place(b)
      expect Network.parse(router) fails Mistake.repeated_place(b)
      expect Network.parse(links) fails Mistake.repeated_link(b)
    } else {
      expect Network.parse(stations).places == [a, b, "hub"]
      expect Network.parse(router).places == [a, "Concepción", b]
      expect Network.parse(links).links.map(link => link.name) == [a, b]
    }
  })
}

test "a link's end finds the place that has the same name, and no other" {
  for_each_pair_of_spellings((a, b, is_same) => {
    source = sample.replace(`["hub"]`, "[\"{a}\"]").replace("hub", b)
    if is_same {
      network = Network.parse(source)
      expect network.places[2] == a and network.links == Network.parse(sample).links
      expect Network.parse(
        source.replace(`"from": "Arica"`, "\"from\": \"{a}\"")
      ) fails Mistake.same_ends("north")
    } else {
      expect Network.parse(source) fails Mistake.unknown_place("north", b)
    }
  })
}

test "a blank name or a control character is refused, even one that comparing would drop" {
  name = each(
    "\u{200b}",
    "\u{feff} ",
    "\u{ad}",
    "\u{3164}\u{fe0f}",
    "hub\u{200e}",
    "hub\u{202e}",
    "\u{61c}hub",
  )

  expect parse_changed("north", name) fails json.Error { path: "links[0].name", .. }
  expect parse_changed(`"to": "hub"`, "\"to\": \"{name}\"") fails json.Error {
    path: "links[0].to",
    ..,
  }
}

// Unicode's White_Space and Default_Ignorable_Code_Point, written out apart from the library's.
fn is_invisible(char: Char) -> Bool {
  match Int(char) {
    0x9..=0xd | 0x20 | 0x85 | 0xa0 | 0x1680 | 0x2000..=0x200a | 0x2028..=0x2029 => true
    0x202f | 0x205f | 0x3000 => true
    0xad | 0x34f | 0x61c | 0x115f..=0x1160 | 0x17b4..=0x17b5 | 0x180b..=0x180f => true
    0x200b..=0x200f | 0x202a..=0x202e | 0x2060..=0x206f | 0x3164 | 0xfe00..=0xfe0f | 0xfeff => true
    0xffa0 | 0xfff0..=0xfff8 | 0x1bca0..=0x1bca3 | 0x1d173..=0x1d17a | 0xe0000..=0xe0fff => true
    else => false
  }
}

test "a character is a name, alone or among invisible ones, only if it's visible" {
  for code in 0..=0x10ffff {
    char = Char.of(u32(code)) else continue
    is_name = not is_invisible(char) and not char.is_unsafe_to_print()
    for name in ["{char}", "\u{ad} {char}\u{3000}\u{fe0f}"] {
      expect (code, Name.of(name) is not none) == (code, is_name)
    }
  }
}

test "a value that's out of range, or a misspelled field, is refused" {
  expect parse_changed(": 3", ": 0") fails json.Error { path: "max_hops", .. }
  expect parse_changed(": 2", ": -1") fails json.Error { path: "stations[0].allowance", .. }
  expect parse_changed("north", " ") fails json.Error { path: "links[0].name", .. }
  expect parse_changed("north", `a\nb`) fails json.Error { path: "links[0].name", .. }
  expect parse_changed("routers", "ruoters") fails json.Error { .. }
}

test "a damaged file is refused, or has links between places that exist" (at: u16, byte: u8?) {
  var source = copy sample.bytes
  index = Int(at) % source.size
  if byte is some(new_byte) { source[index] = new_byte } else { source.truncate(index) }

  network = Network.parse(source) catch _ { return }
  expect network.links.all(link => max(link.from, link.to) < network.places.size)
}
