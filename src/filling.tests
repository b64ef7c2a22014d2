import json
import ./helpers { screen_of }

const entries: List<Entry> = [
  Entry { caption: "Ref", text: "R-1" },
  Entry { caption: "Priority", text: none },
  Entry { caption: "Work 1", text: "tap" },
  Entry { caption: "Work 2", text: "" },
]

// `rows` are separated by |.
fn sight_of(rows: Str, row: Size, offset: Size = 0, is_settled: Bool = true) -> Sight {
  Sight {
    rows: rows.split('|').map(text => copy text),
    filler: "_",
    cursor: Cursor { row, offset },
    is_settled,
  }
}

// Takes steps for as long as they need no key.
fn Filling.next(edit self, sight: Sight) -> Step {
  loop {
    step = @step(sight)
    if step is not :proceed { return step }
  }
}

// Returns a Filling that has just typed its first entry.
fn begun(moves_on_when_full: Bool = false) -> Filling {
  var filling = Filling.new(entries.map(entry => Entry { ..entry, moves_on_when_full }))
  expect filling.next(sight_of("___|3|____|____", 0)) == :press(:text("R-1"))
  filling
}

// Returns a Filling that has just typed its last entry.
fn typed() -> Filling {
  var filling = begun()
  expect filling.next(sight_of("R-1|3|____|____", 0, 3)) == :press(:next_field)
  expect filling.next(sight_of("R-1|3|____|____", 1, 1)) == :press(:next_field)
  expect filling.next(sight_of("R-1|3|____|____", 2)) == :press(:text("tap"))
  filling
}

test "it stops at the last text, and reads the settled form back" {
  var filling = typed()
  expect filling.next(sight_of("R-1|3|tap_|____", 2, 3, false)) == :wait(:unsettled)
  expect filling.next(sight_of(each("R-1|3|tap_|____", "R-1|1| tap|    "), 2, 3)) == :verified
}

test "a field that changes after it's typed is caught" {
  (rows, obstacle) = each(
    ("R-7|3|tap_|____", Obstacle.differs("Ref", "R-1", "R-7")),
    ("R-1|3|tap_|x___", Obstacle.differs("Work 2", "", "x")),
  )

  var filling = typed()
  expect filling.next(sight_of(rows, 2, 3)) == :stop(obstacle)
}

test "it goes no further until exactly what it typed has arrived" {
  shown = each("", "R", "R1", "r-1", "R-11", "RR-1", "R-1 x", "R-1_x", "_R-1", "R- 1")
  var filling = begun()
  expect filling.next(sight_of("{shown}_|3|____|____", 0)) == :wait(:differs("Ref", "R-1", shown))
}

test "nothing is typed into a row that has been filled in since the copy began" {
  var filling = begun(moves_on_when_full: true)
  expect filling.next(sight_of("R-1|3|____|____", 1)) == :press(:next_field)
  expect filling.next(sight_of("R-1|3|___x|____", 2)) == :stop(:not_empty("Work 1"))
}

test "a later row has to have arrived too before it's left" {
  var filling = typed()
  expect filling.next(sight_of("R-1|3|ta__|____", 2, 2)) == :wait(:differs("Work 1", "tap", "ta"))
}

test "a full row that shouldn't move the cursor by itself is given time to" {
  var filling = begun()
  expect filling.next(sight_of("R-1|3|____|____", 0, 3, false)) == :wait(:unsettled)
  expect filling.next(sight_of("R-1|3|____|____", 1)) == :stop(:moved_on("Ref"))
}

test "a full row that moves the cursor by itself is waited for" {
  var filling = begun(moves_on_when_full: true)
  expect filling.next(sight_of("R-1|3|____|____", 0, 3, each(false, true)))
    == :wait(:no_cursor("Priority"))
  expect filling.next(sight_of("R-1|3|____|____", 1)) == :press(:next_field)
  expect filling.next(sight_of("R-1|3|____|____", 2)) == :press(:text("tap"))
}

test "nothing is pressed while the cursor is somewhere unexpected" {
  var filling = begun()
  expect filling.next(sight_of("R-1|3|____|____", 3)) == :wait(:no_cursor("Priority"))
}

test "it doesn't begin on a form that's in use" {
  var filling = Filling.new(entries)
  expect filling.next(sight_of("___|3|____|old_", 0)) == :stop(:not_empty("Work 2"))
  expect filling.next(sight_of("___|3|____|____", 2)) == :stop(:no_cursor("Ref"))
  expect filling.next(sight_of("___|3|____|____", 0, 1)) == :wait(:no_cursor("Ref"))
}

test "the cursor is found in a row, or just past its end" {
  description = `{"title": "JOB", "submit_key": "enter", "moves_on_when_full": false, "fields": [{"label": "Work:", "width": 3, "rows": 2, "value": "x"}]}`
  form = json.decode_strict<Form>(description)
  sight = look(form, screen_of(["JOB", "Work: ab", "      cde"]), true)
  expect sight.rows == ["ab ", "cde"] and sight.cursor == Cursor { row: 1, offset: 3 }
  expect look(form, screen_of(["JOB", "Work: "]), true).cursor == Cursor { row: 0, offset: 0 }
  expect look(form, screen_of(["JOB", "Work:"]), true).cursor is none
}

test "between two fields that touch, the cursor is in the second" {
  description = """
    \{ "title": "JOB", "submit_key": "enter", "moves_on_when_full": false, "fields": [
      \{ "label": "Flat:", "width": 2, "value": "x" },
      \{ "label": "Flat:", "right": 8, "width": 2, "value": "x" }
    ] }
    """

  sight = look(json.decode_strict<Form>(description), screen_of(["JOB", "Flat: 03"]), true)
  expect sight.cursor == Cursor { row: 1, offset: 0 }
}

// Steps over a row before the only text, and two rows after it.
const stepping: List<Entry> = [
  Entry { caption: "Priority", text: none, shows: "3" },
  Entry { caption: "Ref", text: "R-1" },
  Entry { caption: "Trade 1", text: none, shows: "Any" },
  Entry { caption: "Trade 2", text: none, shows: "" },
]

test "a stepped-over row is compared before the first key and at the end, wherever it is" {
  (row, shown) = (each(0, 2, 3), each("", "1", "3", " 3", "33", "3 x", "Any", "any", "An"))
  var rows: List<Text> = ["3___", "____", "Any_", "____"]
  rows[row] = shown.pad_end(4, '_')
  expected = stepping[row].shows else panic("it's stepped over")
  is_right = shown.trim() == expected
  refusal = Step.stop(:differs(stepping[row].caption, expected, shown.trim()))

  var starting = Filling.new(stepping)
  expect starting.next(sight_of(rows.join("|"), 0))
    == if is_right { :press(:next_field) } else { refusal }

  var ending = Filling.new(stepping)
  expect ending.next(sight_of("3___|____|Any_|____", 0)) == :press(:next_field)
  expect ending.next(sight_of("3___|____|Any_|____", 1)) == :press(:text("R-1"))
  rows[1] = "R-1_"
  expect ending.next(sight_of(rows.join("|"), 1, 3)) == if is_right { :verified } else { refusal }
}

test "a stepped-over row may change between the first key and the read-back" {
  var filling = Filling.new(stepping)
  expect filling.next(sight_of("3___|____|Any_|____", 0)) == :press(:next_field)
  expect filling.next(sight_of("?___|____|____|____", 1)) == :press(:text("R-1"))
  expect filling.next(sight_of("3___|R-1_|Any_|____", 1, 3)) == :verified
}
