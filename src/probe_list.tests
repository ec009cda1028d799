import ./samples { network_of, probe }

// The probe list goes through format_table, which drops some characters, and the suspects don't.
test "the probe list keeps every character that a name may have" {
  var name = ""
  for code in 0..=0x10ffff {
    if Char.of(u32(code)) is some(char) and not char.is_unsafe_to_print() { name.push_char(char) }
  }

  var network = network_of([1, 0], [(0, 1)])
  network.links[0].name = name
  expect write(network, [probe(0, 1, [0])], 0).ends_with("  {label(name)}\n")
}
