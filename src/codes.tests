fn rule(text: Str) -> Rule { json.decode_strict<Rule>(text) }

fn level(block: Str, floor: Str) -> Text? {
  rules = [
    rule(
      `{"when": {"block": "Cedar"}, "from": "{n}", "to": "{nn}", "min": 1, "max": 4, "add": -1}`
    ),
    rule(`{"when": {"block": "Alder"}, "from": "{n}", "to": "{nn}", "min": 1, "max": 120}`),
    rule(`{"from": "Level {n}a", "to": "M{n}"}`),
    rule(`{"from": "G", "to": "00"}`),
    rule(`{"from": "G", "to": "never reached"}`),
  ]

  Code { name: "level", field: "floor", rules }.convert(Map.of_pairs([
    ("block", block),
    ("floor", floor),
  ]))
}

test "the first rule that applies gives the code, whatever the case" {
  expect level("Alder", each("G", "g")) == "00"
  expect level("Alder", "LEVEL 03A") == "M3"
}

test "a rule can depend on another field" {
  expect level("Alder", "1") == "01"
  expect level("CEDAR", "1") == "00"
  expect level("Cedar", "4") == "03"
}

test "a rule covers its min and its max, and needs all of its when" {
  only = rule(`{"when": {"a": "x", "b": "y"}, "from": "{n}", "to": "{n}", "min": 5, "max": 7}`)
  (floor, a, b) = (each(3..10), each("x", "xx"), each("y", ""))
  record: Record = Map.of_pairs([("floor", "{floor}"), ("a", a), ("b", b)])
  code = Code { name: "level", field: "floor", rules: [only] }.convert(record)
  expect code == if 5 <= floor <= 7 and a == "x" and b == "y" { "{floor}" } else { none }
}

// Converts floor 1 by a rule for one block, with a general rule after it.
fn first_floor(block_in_rule: Str, block_in_record: Str) -> Text? {
  special = Rule {
    ..rule(`{"from": "1", "to": "00"}`),
    when: Map.of_pairs([("block", block_in_rule)]),
  }

  code = Code {
    name: "level",
    field: "floor",
    rules: [special, rule(`{"from": "{n}", "to": "{nn}"}`)],
  }

  code.convert(Map.of_pairs([("block", block_in_record), ("floor", "1")]))
}

test "a rule that's spaced as the screen is isn't passed over" {
  // The screen shows two spaces, and the record has one.
  expect first_floor("Block  7", "Block 7") == "00"
}

// Ways to write one block's name, on the screen or in the office file.
table Spelling | text: Str {
  plain        | "Château 7"
  capitals     | "CHÂTEAU 7"
  loose_accent | "Cha\u{302}teau 7"
  padded       | " Château  7 "
  no_break     | "Château\u{a0}7"
}

test "a rule matches a name however either side spells it, and no other name" {
  (written, shown) = (each(Spelling.all).text, each(Spelling.all).text)
  expect first_floor(written, shown) == "00"
  expect first_floor(written, each("Chateau 7", "Château7", "Château 77")) == "01"

  from =
    Template.read(each(Text(written), written.replace("7", `{n}`))) else panic("it's a template")
  code = Code {
    name: "site",
    field: "block",
    rules: [Rule { ..rule(`{"from": "x", "to": "C"}`), from }],
  }

  expect code.convert(Map.of_pairs([("block", shown)])) == "C"
}

test "padding never drops a digit" { expect level("Alder", "120") == "120" }

test "a value with no rule isn't guessed" {
  expect level("Birch", "1") is none
  expect level("Cedar", each("0", "5", "", "-1", "+1", "1.0", "1 2", "GG", "Level a", "٣")) is none
  expect level("Cedar", each("4294967297", "18446744073709551617")) is none
}

test "two floors of one block never get the same code" (a: u8, b: u8) {
  block = each("Alder", "Cedar")
  if a != b and level(block, "{a}") is some(code) { expect level(block, "{b}") != code }
}

test "a rule that makes no sense is refused" {
  text = each(
    `{"from": "{n}-{n}", "to": "x"}`,
    `{"from": "{x}", "to": "x"}`,
    `{"from": "{n}", "to": "{block}"}`,
    `{"from": "G", "to": "{n}"}`,
    `{"from": "{n}", "to": "{n}", "min": 2, "max": 1}`,
    `{"from": "{n}", "to": "{n}", "add": -1}`,
  )

  expect rule(text) fails json.Error { .. }
}
