// Which probes are chosen, mostly where allowances are so tight that some are turned or exchanged.
import server/scenarios
import ./helpers { expect_report, network_file }

test "a network with nothing in it has no probes, and only the row for no failure" with scenarios {
  expect_report(network_file(max_hops: 1, stations: [], links: []), """
    probe  sender  receiver  links

    failed probes -> suspect links
    none -> no failure

    cost  probes  hops  links pinpointed
    old   0       0     0 of 0
    new   0       0     0 of 0

    """)
}

test "a probe is turned round so that its sender can watch another link" with scenarios {
  network = network_file(
    max_hops: 1,
    stations: [("Iquique", 1), ("Arica", 1), ("Calama", 0)],
    links: [("pampa", "Arica", "Iquique"), ("loa", "Iquique", "Calama")],
  )

  expect_report(network, """
    probe  sender   receiver  links
    1      Iquique  Calama    loa
    2      Arica    Iquique   pampa

    failed probes -> suspect links
    none -> no failure
    1 -> loa
    2 -> pampa

    cost  probes  hops  links pinpointed
    old   1       1     1 of 2
    new   2       2     2 of 2

    """)
}

test "freeing an allowance may take a chain of turned probes" with scenarios {
  network = network_file(
    max_hops: 1,
    stations: [("Taltal", 1), ("Calama", 1), ("Iquique", 1), ("Arica", 1), ("Caldera", 0)],
    links: [
      ("pampa", "Arica", "Iquique"),
      ("loa", "Iquique", "Calama"),
      ("salar", "Calama", "Taltal"),
      ("costa", "Taltal", "Caldera"),
    ],
  )

  expect_report(network, """
    probe  sender   receiver  links
    1      Taltal   Caldera   costa
    2      Calama   Taltal    salar
    3      Iquique  Calama    loa
    4      Arica    Iquique   pampa

    failed probes -> suspect links
    none -> no failure
    1 -> costa
    2 -> salar
    3 -> loa
    4 -> pampa

    cost  probes  hops  links pinpointed
    old   3       3     3 of 4
    new   4       4     4 of 4

    """)
}

test "a turned probe crosses its links in reverse order" with scenarios {
  network = network_file(
    max_hops: 2,
    stations: [("Talca", 1), ("Temuco", 0), ("Santiago", 1)],
    routers: ["Linares", "Rancagua"],
    links: [
      ("norte", "Rancagua", "Talca"),
      ("maipo", "Santiago", "Rancagua"),
      ("malleco", "Temuco", "Linares"),
      ("sur", "Talca", "Linares"),
    ],
  )

  expect_report(network, """
    probe  sender    receiver  links
    1      Talca     Temuco    sur, malleco
    2      Santiago  Talca     maipo, norte

    failed probes -> suspect links
    none -> no failure
    1 -> ambiguous: malleco, sur
    2 -> ambiguous: norte, maipo

    cost  probes  hops  links pinpointed
    old   1       2     0 of 4
    new   2       4     0 of 4

    """)
}

test "allowance that no turned probe can reach stays spare" with scenarios {
  network = network_file(
    max_hops: 1,
    stations: [("Iquique", 1), ("Arica", 0), ("Calama", 0), ("Castro", 5), ("Ancud", 0)],
    links: [
      ("pampa", "Arica", "Iquique"),
      ("loa", "Iquique", "Calama"),
      ("isla", "Castro", "Ancud"),
    ],
  )

  expect_report(network, """
    probe  sender   receiver  links
    1      Iquique  Arica     pampa
    2      Castro   Ancud     isla

    failed probes -> suspect links
    none -> ambiguous: loa, no failure
    1 -> pampa
    2 -> isla

    cost  probes  hops  links pinpointed
    old   2       2     2 of 3
    new   2       2     2 of 3

    """)
}

test "a station may be relieved of several probes" with scenarios {
  network = network_file(
    max_hops: 1,
    stations: [("Santiago", 2), ("Talca", 1), ("Ovalle", 1), ("Mendoza", 0), ("Quintero", 0)],
    links: [
      ("sur", "Santiago", "Talca"),
      ("norte", "Santiago", "Ovalle"),
      ("andes", "Santiago", "Mendoza"),
      ("costa", "Santiago", "Quintero"),
    ],
  )

  expect_report(network, """
    probe  sender    receiver  links
    1      Santiago  Mendoza   andes
    2      Santiago  Quintero  costa
    3      Talca     Santiago  sur
    4      Ovalle    Santiago  norte

    failed probes -> suspect links
    none -> no failure
    1 -> andes
    2 -> costa
    3 -> sur
    4 -> norte

    cost  probes  hops  links pinpointed
    old   2       2     2 of 4
    new   4       4     4 of 4

    """)
}

test "a probe is exchanged for one that watches another link too" with scenarios {
  network = network_file(
    max_hops: 2,
    stations: [("a", 0), ("b", 0), ("c", 1), ("d", 0), ("e", 2)],
    links: [("ab", "a", "b"), ("be", "b", "e"), ("cd", "c", "d"), ("bc", "b", "c")],
  )

  expect_report(network, """
    probe  sender  receiver  links
    1      c       d         cd
    2      e       a         be, ab
    3      e       c         be, bc

    failed probes -> suspect links
    none -> no failure
    1 -> cd
    2 -> ab
    2, 3 -> be
    3 -> bc

    cost  probes  hops  links pinpointed
    old   3       4     3 of 4
    new   3       5     4 of 4

    """)
}

test "two probes that overlap pinpoint a chain of three links" with scenarios {
  network = network_file(max_hops: 2, stations: [("a", 1), ("b", 1), ("c", 0), ("d", 0)], links: [
    ("ab", "a", "b"),
    ("bc", "b", "c"),
    ("cd", "c", "d"),
  ])

  expect_report(network, """
    probe  sender  receiver  links
    1      a       c         ab, bc
    2      b       d         bc, cd

    failed probes -> suspect links
    none -> no failure
    1 -> ab
    1, 2 -> bc
    2 -> cd

    cost  probes  hops  links pinpointed
    old   2       2     2 of 3
    new   2       4     3 of 3

    """)
}

// README.md gives this as an example of what the search can miss.
test "a link stays unwatched if two probes would have to change at once" with scenarios {
  network = network_file(
    max_hops: 3,
    stations: [("a", 1), ("b", 0), ("c", 0), ("d", 1)],
    routers: ["r"],
    links: [("ar", "a", "r"), ("rb", "r", "b"), ("bc", "b", "c"), ("cd", "c", "d")],
  )

  expect_report(network, """
    probe  sender  receiver  links
    1      a       b         ar, rb
    2      d       c         cd

    failed probes -> suspect links
    none -> ambiguous: bc, no failure
    1 -> ambiguous: ar, rb
    2 -> cd

    cost  probes  hops  links pinpointed
    old   2       3     1 of 4
    new   2       3     1 of 4

    """)
}
