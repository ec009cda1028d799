import ./samples { network_of, probe, star }

test "probes are listed by sender, and the table uses the same numbers" {
  old_selection = [probe(0, 1, [0, 1])]
  selection = [probe(2, 0, [2, 0]), probe(0, 1, [0, 1])]
  expect write(star([1, 1, 1]), old_selection, selection, in_listed_order(selection)) == """
    probe  sender  receiver  links
    1      place0  place1    link0, link1
    2      place2  place0    link2, link0

    failed probes -> suspect links
    none -> no failure
    1 -> link1
    1, 2 -> link0
    2 -> link2

    cost  probes  hops  links pinpointed
    old   1       2     0 of 3
    new   2       4     3 of 3

    """
}

test "links with the same probes are ambiguous, and so is a link that no probe crosses" {
  expect suspects(star([1, 0, 0]), [probe(0, 1, [0, 1])]) == """
    failed probes -> suspect links
    none -> ambiguous: link2, no failure
    1 -> ambiguous: link0, link1

    """
}

test "a name can't be mistaken for two names, or for no failure" {
  var network = network_of([0, 0], [(0, 1), (0, 1), (0, 1)])
  network.links[0].name = "a,b"
  network.links[1].name = "no failure"
  network.links[2].name = "Ñuble-1"
  expect suspects(network, [])
    .ends_with(`ambiguous: "a,b", "no failure", Ñuble-1, no failure` + "\n")
}
