import ./samples { probe, star }

test "each probe is a pending line, with its names as they were declared" {
  var network = star([1, 1, 1])
  network.places[2] = "Ñuble"
  network.links[0].name = `ruta "5"`
  expect write(network, [probe(2, 0, [2, 0]), probe(0, 1, [0, 1])]).lines() == [
    `{"sender":"Ñuble","receiver":"place0","links":["link2","ruta \"5\""],"result":"pending"}`,
    `{"sender":"place0","receiver":"place1","links":["ruta \"5\"","link1"],"result":"pending"}`,
  ]
}

test "with no probes, the sheet is empty" { expect write(star([0, 0, 0]), []) == "" }

const good_line = `{"sender":"place0","receiver":"place1","links":["link0","link1"],"result":"ok"}`

fn parse_star(source: [u8]) -> List<Entry> { parse(source, star([1, 0, 0])) }

test "a sheet reads back, whatever the allowances and with its repeats" {
  probes = [probe(2, 0, [2, 0]), probe(0, 1, [0, 1]), probe(0, 1, [0, 1])]
  expect parse_star(write(star([1, 0, 0]), probes))
    == probes.map(probe => Entry { probe, outcome: :pending })
}

test "blank lines are skipped, and a line may end as on Windows" {
  failed_line = good_line.replace("ok", "failed")
  expect parse_star("").is_empty()
  expect parse_star("\u{feff}{good_line}\r\n\r\n \t\u{a0}\n{failed_line}")
      .map(entry => entry.outcome)
    == [:ok, :failed]
}

test "a name may be spelled in any way that makes it the same name" {
  var network = star([1, 1, 1])
  network.places[0] = "N\u{303}uble"
  respelled = good_line
    .replace("place0", "\u{d1}uble")
    .replace("ce1", "ce\u{ad}1")
    .replace("nk0", "nk0\u{200b}")
  expect parse(respelled, network) == [Entry { probe: probe(0, 1, [0, 1]), outcome: :ok }]
  expect parse(good_line.replace("place0", "Nuble"), network) fails WrongLine {
    fault: :unknown_place("Nuble"),
    ..,
  }
}

test "a line that isn't a probe's object is refused by its number, counting blank lines" {
  line = each(
    "x",
    "[]",
    "null",
    good_line + good_line,
    good_line.replace(`"ok"`, `"OK"`),
    good_line.replace(`"ok"`, "null"),
    good_line.replace(`,"result":"ok"`, ""),
    good_line.replace(`"ok"`, `"ok","result":"failed"`),
    good_line.replace(`"ok"`, `"ok","note":"late"`),
    good_line.replace("place0", "place0\u{200e}"),
    good_line.replace("link0", "\u{ad}"),
  )

  expect parse_star("{good_line}\n\n{line}\nx") fails WrongLine { number: 3, fault: :malformed(_) }
}

test "a line that isn't UTF-8 is refused by its number" {
  expect parse_star(concat(["\n", [0xff]])) fails WrongLine { number: 2, fault: :malformed(_) }
}

test "a probe that isn't a possible path is refused" {
  expect parse_star(good_line.replace("place1", "link1")) fails WrongLine {
    number: 1,
    fault: :unknown_place("link1"),
  }

  expect parse_star(good_line.replace("link1", "place1")) fails WrongLine {
    number: 1,
    fault: :unknown_link("place1"),
  }

  line = each(
    good_line.replace("place1", "place2"),
    good_line.replace(`"link0","link1"`, ""),
    good_line.replace(`"link0","link1"`, `"link1","link0"`),
    good_line.replace(`"link1"`, `"link2","link2","link1"`),
    good_line.replace("place1", "place3").replace(`,"link1"`, ""),  // This ends at the router.
  )

  expect parse_star(line) fails WrongLine { number: 1, fault: :impossible_path }
}

test "a probe that's longer than max_hops is refused" {
  expect parse(good_line, Network { ..star([1, 1, 1]), max_hops: 1 }) fails WrongLine {
    number: 1,
    fault: :impossible_path,
  }
}

test "a damaged sheet is refused, or has only possible probes" (at: u16, byte: u8?) {
  var source = concat([good_line, "\n", good_line])
  index = Int(at) % source.size
  if byte is some(new_byte) { source[index] = new_byte } else { source.truncate(index) }

  entries = parse_star(source) catch _ { return }
  expect entries.all(entry => entry.probe.is_route_in(star([1, 0, 0])))
}

type Damage =
  | cut(at: u8)
  | drop_byte(at: u8)
  | change_byte(at: u8, to: u8)
  | add_field(name: Text)
  | repeat_field

fn damaged_line(damage: Damage) -> List<u8> {
  var line = copy good_line.bytes
  size = line.size
  match damage {
    :cut(at) => line.truncate(Int(at) % size)
    :drop_byte(at) => _ = line.remove(Int(at) % size)
    :change_byte(at, to) => line[Int(at) % size] = to
    :add_field(name) => line = concat([line[..size - 1], ",{json.quote(name)}:1}"])
    :repeat_field => line = concat([line[..size - 1], `,"result":"ok"}`])
  }

  line
}

fn is_refused(source: [u8]) -> Bool {
  _ = parse_star(source) catch _ { return true }
  false
}

// The numbers that follow the word "line".
fn lines_named_in(message: Str) -> List<Int> {
  message.split_text("line ").filter_map(rest => rest[..rest.skip(0, digits)].to_int())
}

const digits = ascii_set("0123456789")

test "a message names the first wrong line, and no other" (damages: List<Damage?>) {
  var source = List<u8>()
  for damage in damages {
    source.extend(if damage is some(done) { damaged_line(done) } else { concat([good_line]) })
    source.push('\n')
  }

  first_wrong = source.split('\n').list().find_where(line => is_refused(line))
  _ = parse_star(source) catch wrong {
    expect first_wrong is some(at) and lines_named_in("{wrong}") == [at + 1]
    return
  }

  expect first_wrong is none
}
