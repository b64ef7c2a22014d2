// Reading the record: its padding, its prompt and the signs of its numbers.
import ../helpers { demo_file }
import ./desk { Desk, copied }
import ./tenancy { Request }

test "a point at the end of a full row is copied, and dots that pad a row aren't" {
  file = demo_file
    .replace(`"prompt"`, `"filler": ".", "prompt"`)
    .replace(`"width": 60`, `"breaks_words": true, "width": 60`)
  (first, second, work) = each(
    (
      "Please replace the split pipe under the sink with one of 12.",
      "5 mm bore",
      "Please replace the split pipe|under the sink with one of 12.5|mm bore|",
    ),
    ("Tap drips", "Door sticks", "Tap drips Door sticks|||"),
  )

  details = [first, second, "", ""].map(row => row.pad_end(60, '.'))
  var desk = Desk.new(file, Request { details })
  expect desk.copy_record() == copied
  expect desk.jobs.rows[5..].map(row => copy row.text).join("|") == work
}

test "a word that's wrapped at its hyphen gains a space" {
  var desk = Desk.new(request: Request { details: ["Ask for Mrs Smith-", "Jones"] })
  expect desk.copy_record() == copied and desk.jobs.rows[5].text == "Ask for Mrs Smith- Jones"
}

test "a prompt can be empty, or end in a space" {
  var desk = Desk.new(demo_file.replace(`"Command:"`, each(`""`, `"Command: "`)))
  expect desk.copy_record() == copied
}

const floor_place = `"Floor:", "width": 4`

test "a sign just outside its field stops the copy" {
  (caption, request) =
    each(("Floor", Request { floor: "-1" }), ("Phone", Request { phone: "+44 2079460112" }))
  file = if caption == "Floor" {
    demo_file.replace(floor_place, `"Floor:", "right": 8, "width": 3`)
  } else {
    demo_file.replace(`"Phone:", "width": 16`, `"Phone:", "right": 8, "width": 15`)
  }

  var desk = Desk.new(file, request)
  expect desk.copy_record()
    == "Nothing was typed. {caption} runs past the edge that the office file gives it. "
      + "Press Esc to go on."
  expect desk.has_sent_nothing()
}

test "a sign inside its field is read" {
  var desk = Desk.new(request: Request { floor: "-1" })
  expect desk.copy_record()
    == `Nothing was typed. No rule gives the level for floor "-1". Press Esc to go on.`
}

test "a label's hyphen isn't a sign" {
  file = demo_file.replace(floor_place, `"Floor -", "right": 7, "width": 4`)
  var desk = Desk.new(file)
  desk.output(:source, Request {}.screen().replace("Floor:", "Floor -"))
  expect desk.window()[3].contains("Floor -3")
  expect desk.copy_record() == copied and desk.jobs.rows[1].text == "ALD-03-012"
}

test "a hyphen between two fields isn't a sign" {
  file = demo_file
    .replace(floor_place, `"Floor:", "width": 1`)
    .replace(`"Apartment:", "width": 5`, `"Floor:", "right": 9, "width": 2`)
  var desk = Desk.new(file)
  desk.output(:source, Request { floor: "3-12", apartment: "" }.screen().replace("Apartment:", ""))
  expect desk.copy_record() == copied and desk.jobs.rows[1].text == "ALD-03-012"
}
