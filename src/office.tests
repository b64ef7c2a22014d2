import ./helpers { office_file }

// Reads the tests' office file, with one change.
fn office_with(old_text: Str = "REPAIR", new_text: Str = "REPAIR") -> Office {
  expect office_file.contains(old_text)
  office = json.decode_strict<Office>(office_file.replace(old_text, new_text))
  office.check_names()
  office
}

fn request(block: Str) -> Record {
  Map.of_pairs([("tenant", "Ann"), ("block", block), ("details", "The tap drips")])
}

test "a plan has the converted codes" {
  expect office_with().plan(request("Birch")).filter_map(entry => copy entry.text)
    == ["BIR", "Ann", "The tap", "drips", ""]
}

test "there's no plan for a block that has no rule" {
  expect office_with().plan(request("Birches")) fails NoRule { code: "site", value: "Birches", .. }
}

test "a name has to stand for exactly one value" {
  expect office_with(`{tenant}`, `{who}`) fails NameError.unknown("who")
  expect office_with(`"field": "block"`, `"field": "site"`) fails NameError.unknown("site")
  expect office_with(`"to": "ALD"`, `"to": "ALD", "when": {"x": ""}`) fails NameError.unknown("x")
  expect office_with(`"name": "site"`, `"name": "block"`) fails NameError.repeated("block")
  expect office_with(`"name": "tenant"`, `"name": "block"`) fails NameError.repeated("block")
}

test "a hotkey has to be a key of its own" {
  expect office_with(`"codes"`, `"copy_key": "ctrl+t", "codes"`).copy_key.text() == "ctrl+t"
  key = each("f8", "c", "ctrl+m", "escape")
  expect office_with(`"codes"`, "\"copy_key\": \"{key}\", \"codes\"") fails json.Error { .. }
}
