// These tests run the real main, with the real Python module, on a simulated machine.
import sim
import system { FakeDisk, FakeEnv, FakeLog, FakeStdout }
import server/scenarios { CommandResult, run_command, start_command }
import ./old_planner { OldPlanner, PythonAnswer }

const chile: [u8] = embed "../examples/chile.json"

const chile_report = """
  probe  sender       receiver        links
  1      Antofagasta  Concepción      atacama, ruta-5, ruta-68, submarino
  2      Santiago     Concepción      ruta-5, costa, submarino
  3      Santiago     "Punta Arenas"  ruta-68, submarino, lagos, austral
  4      Concepción   Santiago        maule

  failed probes -> suspect links
  none -> no failure
  1 -> atacama
  1, 2 -> ruta-5
  1, 2, 3 -> submarino
  1, 3 -> ruta-68
  2 -> costa
  3 -> ambiguous: lagos, austral
  4 -> maule

  cost  probes  hops  links pinpointed
  old   6       9     6 of 8
  new   4       12    6 of 8

  """

fn with_tool(scene: fn()) {
  scenarios.run(main, autostart: false, files: [("chile.json", chile)], scene)
}

test "the example is read from a file or from standard input" with scenarios {
  with_tool(() => {
    expect run_command("chile.json") == CommandResult { stdout: chile_report }
    expect run_command("-", input: chile) == CommandResult { stdout: chile_report }
  })
}

test "an invalid network exits with 1, and a missing one with 2" with scenarios {
  with_tool(() => {
    expect run_command("-", input: `{"max_hops": 1}`) == CommandResult {
      exit_code: 1,
      stderr: "probes: invalid network: \"stations\": is needed\n",
    }

    expect run_command("-", input: chile.replace("costa", "maule")) == CommandResult {
      exit_code: 1,
      stderr: "probes: invalid network: more than one link is named maule\n",
    }

    expect run_command("x")
      == CommandResult { exit_code: 2, stderr: "probes: \"x\": no such file or folder\n" }
  })
}

test "lost output exits with 3" with scenarios {
  with_tool(() => {
    process = start_command("chile.json")
    process.close_output()
    expect process.wait_for_exit(1m) == 3
  })
}

type BrokenPlanner = raises | dies | selects_unlisted

BrokenPlanner is OldPlanner {
  fn list_and_select(self, _network: Network) -> PythonAnswer fails glue.LibraryError {
    if self is :raises { fail glue.LibraryError { message: "MemoryError" } }
    if self is :dies { panic("the library's process ended") }
    PythonAnswer { paths: [], selected: [0] }
  }
}

test "if the old module goes wrong, it exits with 4 and prints no probes"
    with Env = FakeEnv.new(),
      Fs, Disk = FakeDisk.new(),
      Log = FakeLog.new(),
      Stdout, Console = FakeStdout.new() {
  sim.allow_panics(1)  // That's how a call of foreign code ends if its process dies.
  Fs.files["chile.json"] = chile
  Env.arguments = ["chile.json"]
  with OldPlanner = each(BrokenPlanner.all) { expect main() == 4 }
  expect Stdout.out.is_empty() and Log.lines.size == 1
}
