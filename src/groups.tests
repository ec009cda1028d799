import ./samples { probe }

test "a path's worth is the rows that it leads to, and the look-alike pairs that it splits" {
  // The groups are links 0 to 2, and links 3 and 4 with "no failure".
  var groups = Groups([probe(0, 1, [0, 1, 2])], 5)
  expect groups.worth_of(probe(0, 1, [0, 3, 1])) == Worth { rows: 4, pairs: 4 }
  expect groups.worth_of(probe(0, 1, [2, 1, 0])) == Worth { rows: 2, pairs: 0 }
  expect groups.worth_of(probe(0, 1, [3, 4])) == Worth { rows: 3, pairs: 2 }
}
