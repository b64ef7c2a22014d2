// These tests run the real main on a simulated machine, where both programs play scripts.
import exec { Script, ScriptStep }
import sim
import tasks
import extra/tui
import server/scenarios { CommandResult, HostProcess, becomes_true, run_command, start_command }
import ./helpers {
  copy_key, demo_file, demo_with_keys, demo_with_priority, moving_office_file, office_file,
  switch_key,
}

with scenarios

// Runs the scene on a machine that has this office file, and `program` installed as carry.
fn with_office(file: Str, scene: fn(), program: fn() -> u8 = main) {
  scenarios.run(program, autostart: false, files: [("office.json", file)], scene)
}

// Starts carry in a window. Each program plays its script, and then exits with its code.
fn with_programs(
  tenancy: [ScriptStep],
  jobs: [ScriptStep],
  scene: fn(HostProcess),
  file: Str = office_file,
  codes: (Int, Int) = (0, 0),
  program: fn() -> u8 = main,
) {
  with_office(file, () => {
    Exec.register("tenancy", Script { steps: copy tenancy, code: codes.0 })
    Exec.register("jobs", Script { steps: copy jobs, code: codes.1 })
    scene(start_command("office.json", has_terminal: true))
  }, program)
}

fn window(carry: HostProcess) -> Text {
  var pane = tui.Pane.new(80, 24, 0)
  _ = pane.push(carry.terminal_output().bytes)
  pane.frame(0).text()
}

// Types the keys, and waits for the window to show the text.
fn press(carry: HostProcess, keys: Str, expected: Str) {
  carry.type_text(keys)
  _ = becomes_true(10s, () => window(carry).contains(expected))
  expect window(carry).contains(expected)
}

test "keys go to the visible program, while the hidden one keeps running" {
  with_programs(
    [:stdout("tenancy menu"), :read_until("a"), :stdout(" got a"), :read_to_end],
    [:stdout("jobs menu"), :read_until("b"), :stdout(" got b"), :read_to_end],
    carry => {
      press(carry, "", "Tenancy | F8: switch to Jobs")
      press(carry, "a{switch_key}", "jobs menu")
      press(carry, "b", "jobs menu got b")
      press(carry, switch_key, "tenancy menu got a")
      press(carry, "\u{3}", "")
      expect becomes_true(1s, () => Exec.stdin_of(0) == "a\u{3}")
      expect Exec.stdin_of(1) == "b"
    },
  )
}

test "a program that ends can be started again, and carry ends once both have" {
  with_programs([:stdout("tenancy menu"), :read_until("q")], [:read_until("q")], carry => {
    press(carry, "q", "Tenancy has ended")
    press(carry, "\r", "Tenancy | F8")
    press(carry, "q", "Tenancy has ended")
    carry.type_text("{switch_key}q")
    expect carry.wait_for_exit(5s) == 0
  })
}

test "if both programs fail as they start, carry says how each ended and what it showed" {
  with_programs(
    [:stdout("no database\r\n")],
    [:stdout("\r\nno licence\r\n\r\n  ring us")],
    carry => {
      expect carry.wait_for_exit(5s) == 2
      expect window(carry).trim_end()
        == "Tenancy ended with exit code 3.\nno database\n"
          + "Jobs ended with exit code 4.\nno licence\n  ring us"
    },
    codes: (3, 4),
  )
}

// What the clerk does once the source has ended, and whether that gets a key to the other program.
table Reaction       | keys: Str                           | reaches_program: Bool {
  nothing            | ""                                  | false
  types_at_source    | "x"                                 | false
  restarts_source    | "\r"                                | false
  switches           | "\u{1b}[19~"                        | false
  types_at_report    | "\u{1b}[20~\u{1b}[19~x"             | false
  types_at_form      | "\u{1b}[19~x"                       | true
  pastes_at_form     | "\u{1b}[19~\u{1b}[200~x\u{1b}[201~" | true
  types_and_restarts | "\u{1b}[19~x\u{1b}[19~\r"           | true
}

test "however both programs end, carry only leaves in silence if a key has reached one" {
  (reaction, code) = (each(Reaction.all), each(0, 1))

  // The answer to a program's question isn't a key.
  jobs: List<ScriptStep> = [:stdout("no licence\u{1b}[6n"), :sleep(3s)]
  with_programs([:stdout("no database")], jobs, carry => {
    press(carry, "", "Enter starts it again.")
    carry.type_text(reaction.keys)
    exit_code = carry.wait_for_exit(10s)
    ending = if code == 0 { "has ended" } else { "ended with exit code 1" }
    if reaction.reaches_program {
      expect exit_code == 0 and window(carry).is_blank()
    } else {
      expect exit_code == 2
      expect window(carry).trim_end()
        == "Tenancy {ending}.\nno database\nJobs {ending}.\nno licence"
    }
  }, codes: (code, code))
}

test "a window that's too small says so" {
  with_programs([:read_to_end], [:read_to_end], carry => {
    press(carry, "", "Tenancy | F8")
    carry.resize(60, 24)
    press(carry, "", "Tenancy needs a window of 80 by 20.")
  })
}

test "a signal hangs up on both programs" {
  with_programs([:read_to_end], [:read_to_end], carry => {
    press(carry, "", "Tenancy | F8")
    carry.signal(:term)
    expect carry.wait_for_exit(10s) == 143
    expect Exec.signals.count(signal => signal is :hup) == 2
  })
}

test "mistakes are reported before the window opens" {
  with_office(office_file, () => {
    Exec.only_scripts = true
    expect run_command("office.json") == CommandResult {
      exit_code: 2,
      stderr: "carry: can't run tenancy: no such file or folder\n",
    }

    expect run_command("missing.json").exit_code == 2
    expect run_command("--help").stdout.contains("usage")
  })
}

test "a name that stands for nothing is reported before the window opens" {
  file = office_file.replace(`{tenant}`, `{who}`)
  with_office(file, () => {
    expect run_command("office.json")
      == CommandResult { exit_code: 2, stderr: "carry: no field or earlier code is named who\n" }
  })
}

// Returns what carry says as it refuses to start.
fn refusal_of(file: Str) -> Text {
  var message = ""
  with_office(file, () => {
    outcome = run_command("office.json")
    expect outcome.exit_code == 2 and outcome.stdout == ""
    message = outcome.stderr
  })

  message
}

test "a stop key that could submit or is a hotkey is refused before the window opens" {
  (submit_key, stop_key, clash) = each(
    ("escape", "", `"stop_key" could be taken for "submit_key"`),
    ("ctrl+s", "ctrl+s", `"stop_key" could be taken for "submit_key"`),
    ("escape", "f5", `"stop_key" could be taken for "submit_key"`),
    ("enter", "tab", `"stop_key" is also the form's "next_key"`),
    ("enter", "alt+tab", `"stop_key" is also the form's "next_key"`),
    ("f10", "alt+f10", `"stop_key" could be taken for "submit_key"`),
    ("enter", "f9", `"stop_key" is also a hotkey`),
  )

  expect refusal_of(demo_with_keys(submit_key, stop_key)).contains(clash)
}

test "Alt-Down is refused as the stop key where Down moves to the next field" {
  file = demo_with_keys("enter", "alt+down").replace(`"tab"`, `"down"`)
  expect refusal_of(file).contains(`"stop_key" is also the form's "next_key", with or without Alt`)
}

test "what a field shows can't be beside a value, or wider than the field" {
  (settings, mistake) = each(
    (`"width": 1, "shows": "3", "value": "2"`, `can't have both "shows" and "value"`),
    (`"width": 1, "shows": "", "value": ""`, `can't have both "shows" and "value"`),
    (`"width": 1, "shows": "33"`, `"shows" is wider than the field`),
    (`"width": 1, "rows": 2, "shows": "王"`, `"shows" is wider than the field`),
  )

  expect refusal_of(demo_with_priority(settings)).contains(mistake)
}

test "a field with no value, or with a code anywhere in it, can't be editable" {
  (setting, changed, mistake) = each(
    (
      `{unit}"`,
      `{unit}", "editable": true`,
      `"Location" can't be editable, since it uses the code site`,
    ),
    (
      `"shows": "3"`,
      `"shows": "3", "editable": true`,
      `"Priority" can't be editable, since it has no value`,
    ),
    (`{details}`, `{details} at {unit}`, `"Work" can't be editable, since it uses the code unit`),
  )

  expect refusal_of(demo_file.replace(setting, changed)) == "carry: {mistake}\n"
}

test "a prompt of only spaces is refused before the window opens" {
  file = demo_file.replace(`"Command:"`, each(`" "`, `"   "`))
  expect refusal_of(file).contains("prompt")
}

fn showing(tenant: Str) -> List<ScriptStep> {
  record = "REPAIR\r\nTenant: {tenant}\r\nBlock: Alder\r\nDetails: The tap drips\r\nCommand: "
  [:stdout(record), :read_to_end]
}

// Draws Bob's name over the tenant's that's showing.
const bob_after_a_moment: List<ScriptStep> = [
  :sleep(200ms),
  :stdout("\u{1b}[2;9HBob\u{1b}[5;10H"),
  :read_to_end,
]

const empty_form = ScriptStep.stdout("NEW JOB\r\nSite:\r\nName:\r\nWork:\u{1b}[2;7H")

// Waits for each text, and shows it. Then it waits for Tab, and moves to the next row.
fn echoing(texts: [Str]) -> List<ScriptStep> {
  var steps: List<ScriptStep> = [empty_form]
  for index, text in texts {
    steps += [:read_until(text), :stdout(text), :read_until("\t"), :stdout("\u{1b}[{index + 3};7H")]
  }

  steps + [:read_to_end]
}

test "the hotkey fills in the form, and leaves the clerk to submit it" {
  with_programs(showing("Ann"), echoing(["ALD", "Ann", "The tap", "drips"]), carry => {
    press(carry, "", "F9: copy this record")
    press(carry, "{copy_key}\r", "Copied and checked. Look it over, and press ENTER to submit it.")
    expect window(carry).starts_with("NEW JOB\nSite: ALD\nName: Ann\nWork: The tap\n      drips\n")
    expect Exec.stdin_of(0) == "" and Exec.stdin_of(1) == "ALD\tAnn\tThe tap\tdrips"

    press(carry, "\r", "Jobs | F8")
    expect becomes_true(1s, () => Exec.stdin_of(1).ends_with("drips\r"))
  })
}

test "a form that's slow to move on from a full row isn't sent the next-field key too" {
  // It shows the site's code, and looks that up before it moves to Name.
  looking_up: List<ScriptStep> = [empty_form, :read_until("ALD"), :stdout("ALD"), :sleep(500ms)]
  jobs = looking_up + echoing(["ALD", "Ann", "The tap", "drips"])[4..]
  with_programs(showing("Ann"), jobs, carry => {
    press(carry, copy_key, "Copied and checked.")
    expect Exec.stdin_of(1) == "ALDAnn\tThe tap\tdrips"
  }, moving_office_file)
}

test "text that won't fit is reported, and nothing is typed" {
  with_programs(showing("Ann Okafor"), echoing([]), carry => {
    press(carry, copy_key, `Nothing was typed. Name has no room for "Okafor". Press Esc to go on.`)
    press(carry, "\u{1b}", "Tenancy | F8")
    expect Exec.stdin_of(1) == ""
  })
}

test "after a failed check, Enter does nothing until the report has been dismissed" {
  jobs: List<ScriptStep> = [empty_form, :read_until("ALD"), :stdout("AD"), :read_to_end]
  with_programs(showing("Ann"), jobs, carry => {
    press(carry, copy_key, `Don't submit this form as it is. Site shows "AD" instead of "ALD".`)
    press(carry, "\r{switch_key}", "Tenant: Ann")
    press(carry, "\u{1b}", "Tenancy | F8")
    expect Exec.stdin_of(1) == "ALD"
  })
}

test "a field that the program changes a moment after the last key is reported" {
  echoes = echoing(["ALD", "Ann", "The tap"])
  jobs = echoes[..echoes.size - 1] + [
    :read_until("drips"),
    :stdout("drips"),
    :sleep(each(10ms, 100ms, 280ms)),
    :stdout("\u{1b}[3;7HBob"),
    :read_to_end,
  ]

  with_programs(showing("Ann"), jobs, carry => {
    press(carry, copy_key, `Don't submit this form as it is. Name shows "Bob" instead of "Ann".`)
  })
}

test "a record that's called up after a long rest isn't read until it has settled" {
  ann = copy showing("Ann")[..1]

  // The rest ends with the clerk's key, or with output from the program itself.
  (wakening, keys) = each(
    (List<ScriptStep>() + [:read_until("n")], "n"),
    (List<ScriptStep>() + [:sleep(1950ms), :stdout("\u{1b}[m")], ""),
  )

  with_programs(
    ann + wakening + bob_after_a_moment,
    echoing(["ALD", "Bob", "The tap", "drips"]),
    carry => {
      _ = tasks.sleep(2s)
      press(carry, "{keys}{copy_key}", "Copied and checked.")
      expect Exec.stdin_of(1) == "ALD\tBob\tThe tap\tdrips"
    },
  )
}

// A clock on a busy machine, which holds the program up for a second at one of its readings.
shared type StallingClock { readings_before_stall: Int }

StallingClock is Clock {
  forward now, monotonic_micros

  fn monotonic(edit self) -> MonotonicTime {
    if @readings_before_stall == 0 { sim.block_core(1s) }
    @readings_before_stall -= 1
    Clock.monotonic()
  }
}

fn stalling_main(readings_before_stall: Int) -> u8 {
  with Clock = StallingClock { readings_before_stall } { main() }
}

test "time when carry was held up doesn't count as a program's silence" {
  // This is well into the copy, at each place where the event loop reads the clock.
  readings_before_stall = each(100..108)
  var tenancy = copy showing("Ann")[..1]
  for _ in 0..40 { tenancy += [:sleep(200ms), :stdout("\u{1b}[m")] }

  with_programs(
    tenancy + [:read_to_end],
    echoing([]),
    carry => {
      press(carry, copy_key, "Nothing was typed. The record keeps changing.")
    },
    program: () => stalling_main(readings_before_stall),
  )
}

// Has the clerk call up Bob's request, which takes a moment to come, and press the hotkey at once.
fn expect_next_record_copied(program: fn() -> u8) {
  tenancy = showing("Ann")[..1] + [:read_until("n")] + bob_after_a_moment
  with_programs(tenancy, echoing(["ALD", "Bob", "The tap", "drips"]), carry => {
    _ = tasks.sleep(2s)
    press(carry, "n{copy_key}", "Copied and checked.")
    expect Exec.stdin_of(1) == "ALD\tBob\tThe tap\tdrips"
  }, program: program)
}

// A window at the end of a slow link, which takes a second to show that a copy has begun.
type SlowWindow {}

SlowWindow is Stdout {
  forward write, flush

  fn write_unbuffered(self, data: [u8], more_ms: Int) -> Stdout.write_unbuffered {
    if data.contains("Reading the record") { _ = tasks.sleep(1s) }
    Stdout.write_unbuffered(data, more_ms)
  }
}

fn main_in_slow_window() -> u8 {
  with Stdout = SlowWindow {} { main() }
}

test "a key that waits for a slow window hasn't begun its silence" {
  expect_next_record_copied(main_in_slow_window)
}

test "wherever carry is held up, a program has all of settle_ms to answer a key" {
  // This is each reading of the clock, from the start until well after the key.
  readings_before_stall = each(0..30)
  expect_next_record_copied(() => stalling_main(readings_before_stall))
}

test "Esc stops a copy" {
  with_programs(showing("Ann"), echoing([]), carry => {
    carry.type_text(copy_key)
    expect becomes_true(2s, () => Exec.stdin_of(1) == "ALD")
    press(carry, "\u{1b}", "Don't submit this form as it is. You stopped the copy.")
  })
}

test "a copy stops if a program ends" {
  with_programs(showing("Ann"), [empty_form, :read_until("ALD")], carry => {
    press(carry, copy_key, "Don't submit this form as it is. Jobs has ended.")
  })
}

test "a copy stops if the source ends, though its record is still on the screen" {
  with_programs(showing("Ann")[..1] + [:sleep(100ms)], echoing([]), carry => {
    press(carry, copy_key, "Nothing was typed. Tenancy has ended.")
  })
}

test "only a record that the clerk can see is copied" {
  with_programs(showing("Ann"), echoing([]), carry => {
    press(carry, "{switch_key}{copy_key}", "To copy a record, first press F8 to show Tenancy.")
    expect Exec.stdin_of(1) == ""
  })
}

const editable_office_file = office_file.replace(`"{tenant}"`, `"{tenant}", "editable": true`)

// Leaves the editor open, with a name that fits.
fn shorten_name(carry: HostProcess) {
  press(carry, copy_key, "correct it.")
  press(carry, copy_key, "Correct Name:\nAnn Okafor\n")
  press(carry, "\u{17}\u{1b}[200~O\r\nK\u{1b}[201~\r", "In the form:\nAnn O K\n")
}

test "the editor has no time limit, and neither program gets a key until it closes" {
  with_programs(showing("Ann Okafor"), echoing(["ALD", "Ann O K", "The tap", "drips"]), carry => {
    shorten_name(carry)
    carry.resize(1, 1)
    _ = tasks.sleep(1m)
    expect not window(carry).contains("It fits.")
    carry.resize(80, 24)
    press(carry, "", "It fits.")
    expect Exec.stdin_of(0) == "" and Exec.stdin_of(1) == ""

    press(carry, "{copy_key}\r", "Copied and checked, with your changes to Name.")
    expect Exec.stdin_of(0) == "" and Exec.stdin_of(1) == "ALD\tAnn O K\tThe tap\tdrips"
  }, editable_office_file)
}

test "two presses that arrive together only open the kept text, and don't accept it unseen" {
  // Unlike Esc, this is read at once.
  file = editable_office_file.replace(`"codes"`, `"stop_key": "ctrl+g", "codes"`)
  with_programs(showing("Ann Okafor"), echoing(["ALD", "Ann O K", "The tap", "drips"]), carry => {
    shorten_name(carry)
    press(carry, "{copy_key}\u{7}", "Nothing was typed. You stopped the copy.")
    press(carry, "\u{7}{copy_key}", "correct it.")

    // The clerk may also go straight to the record, so that it's drawn in the editor's place.
    if each(false, true) {
      press(carry, "{copy_key}{switch_key}", "F8 returns to the editor.")
      carry.type_text("{switch_key}{copy_key}")
    } else {
      carry.type_text("{copy_key}{copy_key}")
    }

    _ = tasks.sleep(10s)
    expect Exec.stdin_of(1) == ""
    expect window(carry).starts_with("Correct Name (your earlier text):\nAnn O K\n")
    press(carry, copy_key, "Copied and checked, with your changes to Name.")
    expect Exec.stdin_of(1) == "ALD\tAnn O K\tThe tap\tdrips"
  }, file)
}
