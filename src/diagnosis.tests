import ./samples { network_of }

test "a diagnosis has its lines in order, with names quoted as in the table" {
  var network = network_of([0, 0], List.filled(5, (0, 1)))
  network.links[3].name = "no row"
  findings = Findings {
    states: [:unchecked, :suspect, :up, :suspect, :down],
    strays: [0, 11],
    single_failures: [3],
  }

  expect write(network, findings) == """
    up: 1 of 5
    down: link4
    suspect: link1, "no row"
    unchecked: link0
    stray: 1, 12
    table: "no row"

    """
}

test "a diagnosis leaves out its empty lists" {
  expect write(network_of([], []), Findings([], 0)) == "up: 0 of 0\ntable: no failure\n"
}
