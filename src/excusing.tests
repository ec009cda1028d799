import ./samples { probe, star }

test "only the excused station's probes are turned round, and each keeps its place" {
  probes = [probe(0, 2, [0, 2]), probe(1, 0, [1, 0]), probe(1, 2, [1, 2])]
  expect hand_over(probes, 0, star([1, 2, 1]))
    == [probe(2, 0, [2, 0]), probe(1, 0, [1, 0]), probe(1, 2, [1, 2])]
}

test "nothing changes if no station is excused, or one that has nothing to send" {
  probes: List<Probe> = [probe(0, 1, [0, 1])]
  expect hand_over(probes, none, star([1, 0, 0])) == probes
  expect hand_over(probes, each(1, 2), star([1, 0, 0])) == probes
}

test "a receiver has to afford its own probes and all those that it takes over" {
  probes = [probe(0, 1, [0, 1]), probe(0, 1, [0, 1]), probe(1, 2, [1, 2])]
  expect hand_over(probes, 0, star([2, 3, 0])).all(sent => sent.sender == 1)
  expect hand_over(probes, 0, star([2, 2, 9])) fails :over_allowance("place0", "place1")
}

test "the refusal names the first receiver in the file that can't afford it" {
  probes = [probe(0, 2, [0, 2]), probe(0, 1, [0, 1])]
  expect hand_over(probes, 0, star([2, 0, 0])) fails :over_allowance("place0", "place1")
  expect hand_over(probes, 0, star([2, 1, 0])) fails :over_allowance("place0", "place2")
}

test "a station is found under any spelling of its name, and under no other name" {
  var network = star([1, 1, 1])
  network.places[1] = "\u{d1}uble"
  expect find_station(none, network) is none
  expect find_station(each("\u{d1}uble", "N\u{303}uble", "\u{d1}u\u{202e}ble"), network) == 1

  name = each("\u{f1}uble", "Nuble", "\u{d1}uble ", "", "place3", "link0")
  expect find_station(name, network) fails Refusal.unknown_station(name)
}

test "a private-use character isn't confused with a byte that isn't UTF-8" {
  var network = star([1, 1, 1])
  network.places[2] = "\u{10fe80}"
  expect find_station(system.decode_file_name("\u{10fe80}"), network) == 2
  expect find_station(system.decode_file_name([0x80]), network) fails :unknown_station(_)
}

test "a refusal has the whole name, as it's spelled" {
  name = each("a \\", "\"a\"", "no\u{a0}failure", "\u{d1}u\u{200b}ble", "x".repeat(5000))
  expect "{Refusal.unknown_station(name)}".contains(name)
  expect "{Refusal.over_allowance(name, "Talca")}".contains(name)
}
