// How the command reads, writes and fails. Each other subject has a file in command/.
import sim
import system { FakeDisk, FakeEnv, FakeLog, FakeStdout }
import server/scenarios { CommandResult, run_command, start_command }
import ./command/helpers { chile, chile_report, chile_sheet, network_file }
import ./old_planner { OldPlanner, PythonAnswer }
import ./probes { Probe }
import ./samples { probe }

// Runs the real main, with the real Python module, on a simulated machine that has chile.json.
pub fn with_tool(scene: fn()) {
  scenarios.run(main, autostart: false, files: [("chile.json", chile)], scene)
}

type BrokenPlanner = raises | dies | answers_wrongly

BrokenPlanner is OldPlanner {
  fn list_and_select(self, _network: Network) -> PythonAnswer fails glue.LibraryError {
    if self is :raises { fail glue.LibraryError { message: "MemoryError" } }
    if self is :dies { panic("the library's process ended") }
    PythonAnswer { paths: [], selected: [0] }
  }

  // Unless it raises or dies, it lists a path that has no links.
  fn list_paths(self, network: Network) -> List<Probe> fails glue.LibraryError {
    _ = @list_and_select(network)
    [probe(0, 1, [])]
  }
}

test "the example is read from a file or from standard input" with scenarios {
  with_tool(() => {
    expect run_command("chile.json") == CommandResult { stdout: chile_report }
    expect run_command("-", input: chile) == CommandResult { stdout: chile_report }
  })
}

test "an invalid network exits with 1, and a missing one with 2" with scenarios {
  with_tool(() => {
    expect run_command("-", input: `{"max_hops": 1}`) == CommandResult {
      exit_code: 1,
      stderr: "probes: invalid network: \"stations\": is needed\n",
    }

    expect run_command("-", input: chile.replace("costa", "maule")) == CommandResult {
      exit_code: 1,
      stderr: "probes: invalid network: more than one link is named maule\n",
    }

    expect run_command("x")
      == CommandResult { exit_code: 2, stderr: "probes: \"x\": no such file or folder\n" }
  })
}

test "an unreadable sheet exits with 2" with scenarios {
  with_tool(() => {
    expect run_command("--results x chile.json")
      == CommandResult { exit_code: 2, stderr: "probes: \"x\": no such file or folder\n" }
  })
}

test "the network is checked before the sheet is read" with scenarios {
  network = network_file(max_hops: 1, stations: [("a", 1)], links: [("loop", "a", "a")])
  with_tool(() => {
    expect run_command("--results missing.jsonl -", input: network) == CommandResult {
      exit_code: 1,
      stderr: "probes: invalid network: link loop has the same place at both ends\n",
    }
  })
}

test "lost output exits with 3" with scenarios {
  with_tool(() => {
    process = start_command("chile.json")
    process.close_output()
    expect process.wait_for_exit(1m) == 3
  })
}

test "if the old module goes wrong, it exits with 4 and prints no probes"
    with Env = FakeEnv.new(),
      Fs, Disk = FakeDisk.new(),
      Log = FakeLog.new(),
      Stdout, Console = FakeStdout.new() {
  sim.allow_panics(1)  // That's how a call of foreign code ends if its process dies.
  Fs.files["chile.json"] = chile
  Env.arguments = ["chile.json"]
  with OldPlanner = each(BrokenPlanner.all) { expect main() == 4 }
  expect Stdout.out.is_empty() and Log.lines.size == 1
}

test "if the old module goes wrong, only a diagnosis that needs follow-ups exits with 4"
    with Env = FakeEnv.new(),
      Fs, Disk = FakeDisk.new(),
      Log = FakeLog.new(),
      Stdout, Console = FakeStdout.new() {
  sim.allow_panics(1)
  Fs.files["chile.json"] = chile
  Env.arguments = ["--results", "night.jsonl", "chile.json"]
  with OldPlanner = each(BrokenPlanner.all) {
    Fs.files["night.jsonl"] = chile_sheet("ok", "ok", "ok", "failed").into_bytes()
    expect main() == 4
    expect Stdout.out.is_empty() and Log.lines.size == 1

    Fs.files["night.jsonl"] = chile_sheet("ok", "ok", "ok", "ok").into_bytes()
    expect main() == 0
  }
}
