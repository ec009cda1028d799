import ./samples { network_of, probe, star }

test "the Python module lists every path, and selects in order" {
  plan = run(star([1, 0, 1]))
  expect plan.paths.size == 6
  expect plan.selection == [probe(0, 1, [0, 1]), probe(2, 0, [2, 0])]
}

test "the paths alone are the same ones, in the same order" {
  expect list_paths(star([1, 0, 1])) == run(star([1, 0, 1])).paths
}

test "a network with nothing in it has no paths" {
  expect run(network_of([], [])) == OldPlan { paths: [], selection: [] }
}

type FixedPlanner { answer: PythonAnswer }

FixedPlanner is OldPlanner {
  fn list_and_select(self, _network: Network) -> PythonAnswer { @answer }
  fn list_paths(self, _network: Network) -> List<Probe> { @answer.paths }
}

fn run_with_answer(paths: [Probe], selected: [Size]) -> OldPlan {
  with OldPlanner = FixedPlanner { answer: PythonAnswer { paths, selected } } {
    run(star([1, 1, 1]))
  }
}

test "a wrong answer from Python is refused" {
  paths = [probe(0, 1, [0, 1]), probe(0, 2, [0, 2])]
  expect run_with_answer(paths, [1]).selection == [paths[1]]
  expect run_with_answer([probe(0, 1, [0, 2])], []) fails WrongAnswer.false_path
  expect run_with_answer(paths, [2]) fails WrongAnswer.unlisted_path
  expect run_with_answer(paths, [0, 1]) fails WrongAnswer.over_allowance
}

test "a false path is refused when only the paths are asked for" {
  with OldPlanner = FixedPlanner {
    answer: PythonAnswer { paths: [probe(0, 1, [0, 2])], selected: [] },
  } {
    expect list_paths(star([1, 1, 1])) fails WrongAnswer.false_path
  }
}
