import json

pub const job = """
  \{
    "title": "JOB", "submit_key": "enter", "replace": \{ "é": "e", "½": "1/2" },
    "moves_on_when_full": false,
    "fields": [
      \{ "label": "Who:", "width": 6, "value": "\{who}", "upper": true },
      \{ "label": "Priority:", "width": 1 },
      \{ "label": "Work:", "width": 10, "rows": 3, "value": "Fix \{what}" }
    ]
  }
  """

pub const unicode_job = job.replace(`"title"`, `"accepts_unicode": true, "title"`)

pub fn plan_for(who: Str, what: Str, description: Str = job) -> List<Entry> {
  plan(json.decode_strict<Form>(description), Map.of_pairs([("who", who), ("what", what)]))
}

test "there's an entry for each row, even one that's unused or stepped over" {
  expect plan_for("Ann", "the back door") == [
    Entry { caption: "Who", text: "ANN" },
    Entry { caption: "Priority", text: none },
    Entry { caption: "Work line 1", text: "Fix the" },
    Entry { caption: "Work line 2", text: "back door" },
    Entry { caption: "Work line 3", text: "" },
  ]
}

test "a field's first row has to show its text, and the others nothing" {
  shows = each(`"3 é"`, `" 3 é "`)
  description = job.replace(`"width": 1 }`, "\"width\": 5, \"rows\": 2, \"shows\": {shows} }")
  expect plan_for("Ann", "it", description)[1..3] == [
    Entry { caption: "Priority line 1", text: none, shows: "3 é" },
    Entry { caption: "Priority line 2", text: none, shows: "" },
  ]
}

test "a form has to say whether it moves on from a full row, and a field can differ" {
  description = job
    .replace(`_when_full": false`, `_when_full": true`)
    .replace(`"rows": 3`, `"rows": 3, "moves_on_when_full": false`)
  expect plan_for("Ann", "it", description).map(entry => entry.moves_on_when_full)
    == [true, true, false, false, false]
  expect plan_for("Ann", "it", job.replace(`"moves_on_when_full": false,`, "")) fails json.Error {
    ..,
  }
}

test "every field that won't fit is reported, with what's left over" {
  unfit = Unfit { problems: [:too_long("Who", "OKAFOR"), :too_long("Work", "front door too")] }
  expect plan_for("Ann Okafor", "the back door and the front door too") fails Unfit {
    problems: [:too_long("Who", "OKAFOR"), :too_long("Work", "front door too")],
    editable: [],
  }

  expect unfit.text() == `Who has no room for "OKAFOR". Work has no room for "front door too".`
}

test "a refusal can only be corrected if every refused field is editable" {
  description = job.replace(`"upper": true`, `"upper": true, "editable": true`)
  (what, is_correctable) = each(("it", true), ("£5", false))
  _ = plan_for("Renée Okafor", what, description) catch Unfit(unfit) {
    expect unfit.editable == [FieldText { index: 0, text: "Renée Okafor" }]
    expect unfit.is_correctable() == is_correctable
    return
  }

  panic("Who is too long")
}
