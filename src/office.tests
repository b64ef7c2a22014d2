import ./helpers { demo_with_keys, key_named, office_file }

// Reads the tests' office file, with one change.
fn office_with(old_text: Str = "REPAIR", new_text: Str = "REPAIR") -> Office {
  expect office_file.contains(old_text)
  office = json.decode_strict<Office>(office_file.replace(old_text, new_text))
  office.check_names()
  office
}

fn request(block: Str) -> Record {
  Map.of_pairs([("tenant", "Ann"), ("block", block), ("details", "The tap drips")])
}

test "a plan has the converted codes" {
  expect office_with().plan(request("Birch")).filter_map(entry => copy entry.text)
    == ["BIR", "Ann", "The tap", "drips", ""]
}

test "there's no plan for a block that has no rule" {
  expect office_with().plan(request("Birches")) fails NoRule { code: "site", value: "Birches", .. }
  expect office_with().plan(request("")) fails NoRule { code: "site", value: "", .. }
}

test "a name has to stand for exactly one value" {
  expect office_with(`{tenant}`, `{who}`) fails NameError.unknown("who")
  expect office_with(`"field": "block"`, `"field": "site"`) fails NameError.unknown("site")
  expect office_with(`"to": "ALD"`, `"to": "ALD", "when": {"x": ""}`) fails NameError.unknown("x")
  expect office_with(`"name": "site"`, `"name": "block"`) fails NameError.repeated("block")
  expect office_with(`"name": "tenant"`, `"name": "block"`) fails NameError.repeated("block")
}

test "a hotkey has to be a key of its own" {
  expect office_with(`"codes"`, `"copy_key": "ctrl+t", "codes"`).copy_key.text() == "ctrl+t"
  key = each("f8", "c", "ctrl+m", "escape")
  expect office_with(`"codes"`, "\"copy_key\": \"{key}\", \"codes\"") fails json.Error { .. }
}

test "the submit key can't be a hotkey, even one that's left at its default" {
  expect office_with(`"enter"`, each(`"f8"`, `"f9"`)) fails json.Error { .. }
}

test "an office is accepted just if pressing its submit key doesn't press a hotkey" {
  (setting, hotkey) = (each("switch_key", "copy_key"), each("f2", "enter", "ctrl+j", "ctrl+s"))
  submit = each("f2", "f8", "f9", "shift+f8", "enter", "ctrl+m", "ctrl+j", "ctrl+s", "alt+s")
  file = office_file
    .replace(`"enter"`, "\"{submit}\"")
    .replace(`"codes"`, "\"{setting}\": \"{hotkey}\", \"codes\"")

  var keyboard = tui.InputParser.new(64)
  keyboard.push(keys.bytes_sent_for(key_named(submit)))
  pressed = tui.Keystroke.from_event(keyboard.next() else panic("it's a whole key"))?.text()
  other_hotkey = if setting == "copy_key" { "f8" } else { "f9" }
  if pressed == hotkey or pressed == other_hotkey {
    expect json.decode_strict<Office>(file) fails json.Error { .. }
  } else {
    _ = json.decode_strict<Office>(file)
  }
}

test "the stop key can't be the next-field key, under any of its names or with Alt" {
  next_key = each("tab", "enter", "down")
  (stop_key, same_as) = each(
    ("tab", "tab"),
    ("enter", "enter"),
    ("ctrl+j", "enter"),
    ("down", "down"),
    ("shift+tab", ""),
    ("alt+tab", "tab"),
    ("alt+enter", "enter"),
    ("ctrl+alt+j", "enter"),
    ("alt+down", "down"),
    ("ctrl+alt+down", ""),
    ("alt+x", ""),
  )
  file =
    demo_with_keys("f10", stop_key).replace(`"next_key": "tab"`, "\"next_key\": \"{next_key}\"")
  expect (json.decode_strict<Office>(file) fails _) == (next_key == same_as)
  expect json.decode_strict<Office>(demo_with_keys("f10", "ctrl+i")) fails json.Error { .. }
}

test "the stop key can't be Alt with the submit key, whichever key that is" {
  held = each("", "shift+", "ctrl+", "ctrl+shift+")
  key = each("f1", "f3", "f10", "up", "home", "delete", "pageup", "backspace")
  file = demo_with_keys("{held}{key}", "alt+{held}{key}")
  expect json.decode_strict<Office>(file) fails json.Error { .. }
  _ = json.decode_strict<Office>(demo_with_keys("{held}{key}", "alt+f5"))
}

test "a key that's neither of the form's can stop a copy, as Ctrl-G can where Esc submits" {
  (submit_key, stop_key) = each(
    ("enter", "f5"),
    ("escape", "ctrl+g"),
    ("enter", "alt+down"),
    ("enter", "alt+x"),
    ("alt+f10", "f10"),
  )

  expect json.decode_strict<Office>(demo_with_keys(submit_key, stop_key)).stop_key.text()
    == stop_key
}

test "the waits are the office's own, and a step has time to settle" {
  office = office_with(`"codes"`, `"settle_ms": 2000, "timeout_ms": 2001, "codes"`)
  expect office.settle_time() == 2s and office.timeout() == 2001ms
  expect office_with(`"codes"`, `"settle_ms": 5000, "codes"`) fails json.Error { .. }
}

test "a later code can use an earlier one, and stops the plan if it has no rule" {
  later = `{"name": "depot", "field": "site", "rules": [{"from": "ALD", "to": "N"}]}`
  file = office_file.replace("}\n  ],", "}, {later}],").replace(`{site}`, `{depot}`)
  office = json.decode_strict<Office>(file)
  expect office.plan(request("Alder"))[0].text == "N"
  expect office.plan(request("Birch")) fails NoRule { code: "depot", field: "site", value: "BIR" }
}
