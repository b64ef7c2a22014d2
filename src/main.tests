// These tests run the real main on a simulated machine, where both programs play scripts.
import exec { Script, ScriptStep }
import extra/tui
import server/scenarios { CommandResult, HostProcess, becomes_true, run_command, start_command }
import ./helpers { office_file }

with scenarios

const switch_key = "\u{1b}[19~"

fn with_programs(tenancy: [ScriptStep], jobs: [ScriptStep], scene: fn(HostProcess)) {
  scenarios.run(main, autostart: false, files: [("office.json", office_file)], () => {
    Exec.register("tenancy", Script { steps: copy tenancy })
    Exec.register("jobs", Script { steps: copy jobs })
    scene(start_command("office.json", has_terminal: true))
  })
}

fn window(carry: HostProcess) -> Text {
  var pane = tui.Pane.new(80, 24, 0)
  _ = pane.push(carry.terminal_output().bytes)
  pane.frame(0).text()
}

// Types the keys, and waits for the window to show the text.
fn press(carry: HostProcess, keys: Str, expected: Str) {
  carry.type_text(keys)
  _ = becomes_true(10s, () => window(carry).contains(expected))
  expect window(carry).contains(expected)
}

test "keys go to the visible program, while the hidden one keeps running" {
  with_programs(
    [:stdout("tenancy menu"), :read_until("a"), :stdout(" got a"), :read_to_end],
    [:stdout("jobs menu"), :read_until("b"), :stdout(" got b"), :read_to_end],
    carry => {
      press(carry, "", "Tenancy | F8: switch to Jobs")
      press(carry, "a{switch_key}", "jobs menu")
      press(carry, "b", "jobs menu got b")
      press(carry, switch_key, "tenancy menu got a")
      press(carry, "\u{3}", "")
      expect becomes_true(1s, () => Exec.stdin_of(0) == "a\u{3}")
      expect Exec.stdin_of(1) == "b"
    },
  )
}

test "a program that ends can be started again, and carry ends once both have" {
  with_programs([:stdout("tenancy menu"), :read_until("q")], [:read_until("q")], carry => {
    press(carry, "q", "Tenancy has ended")
    press(carry, "\r", "Tenancy | F8")
    press(carry, "q", "Tenancy has ended")
    carry.type_text("{switch_key}q")
    expect carry.wait_for_exit(5s) == 0
  })
}

test "a window that's too small says so" {
  with_programs([:read_to_end], [:read_to_end], carry => {
    press(carry, "", "Tenancy | F8")
    carry.resize(60, 24)
    press(carry, "", "Tenancy needs a window of 80 by 20.")
  })
}

test "a signal hangs up on both programs" {
  with_programs([:read_to_end], [:read_to_end], carry => {
    press(carry, "", "Tenancy | F8")
    carry.signal(:term)
    expect carry.wait_for_exit(10s) == 143
    expect Exec.signals.count(signal => signal is :hup) == 2
  })
}

test "mistakes are reported before the window opens" {
  scenarios.run(main, autostart: false, files: [("office.json", office_file)], () => {
    Exec.only_scripts = true
    expect run_command("office.json") == CommandResult {
      exit_code: 2,
      stderr: "carry: can't run tenancy: no such file or folder\n",
    }

    expect run_command("missing.json").exit_code == 2
    expect run_command("--help").stdout.contains("usage")
  })
}
