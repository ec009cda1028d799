import ./samples { probe, star }

test "each probe is a pending line, with its names as they were declared" {
  var network = star([1, 1, 1])
  network.places[2] = "Ñuble"
  network.links[0].name = `ruta "5"`
  expect write(network, [probe(2, 0, [2, 0]), probe(0, 1, [0, 1])]).lines() == [
    `{"sender":"Ñuble","receiver":"place0","links":["link2","ruta \"5\""],"result":"pending"}`,
    `{"sender":"place0","receiver":"place1","links":["ruta \"5\"","link1"],"result":"pending"}`,
  ]
}

test "with no probes, the sheet is empty" { expect write(star([0, 0, 0]), []) == "" }
