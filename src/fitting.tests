import ./planning { Unfit, job, plan_for, unicode_job }

test "a report only quotes the start of a long remainder" {
  unfit = Unfit { problems: [:too_long("Work", "x".repeat(500))] }
  expect unfit.text() == "Work has no room for \"{"x".repeat(119)}…\"."
}

test "text is measured after it has been reshaped" {
  expect plan_for(each("Renée", "Rene\u{301}e"), "")[0].text == "RENEE"
  expect plan_for("Ann ½", "") fails Unfit { problems: [:too_long("Who", "1/2")], editable: [] }
  expect plan_for("Strauß", "", unicode_job) fails Unfit {
    problems: [:too_long("Who", "S")],
    editable: [],
  }
}

test "only a form that accepts Unicode is sent any" {
  expect plan_for("Ann", "čaj") fails Unfit { problems: [:untypable("Work", 'č')], editable: [] }
  expect plan_for("Ann", "čaj", unicode_job)[2].text == "Fix čaj"
  expect plan_for("Ann", "\u{1b}", unicode_job) fails Unfit {
    problems: [:untypable("Work", '\u{1b}')],
    editable: [],
  }

  expect plan_for("王", "", unicode_job.replace("6", "1")) fails Unfit {
    problems: [:too_narrow("Who")],
    editable: [],
  }
}

test "any text is either refused or planned in full" (what: Text) {
  entries = plan_for("Ann", what, unicode_job.replace(`"é": "e", "½": "1/2"`, "")) catch Unfit(_) {
    return
  }

  planned = entries[2..].filter_map(entry => copy entry.text)
  expect planned.all(line => line.char_list().sum(character => unicode.char_width(character)) <= 10)
  expect planned.join("").replace(" ", "")
    == unicode.words(unicode.nfc("Fix {what}")).list().join("")
}

test "every printable ASCII character can be typed, and no control character" {
  character = Char(u8(each(0x21..=0x9f)))
  what = "a{character}b"
  if character is '!'..='~' {
    expect plan_for("Ann", what)[2].text == "Fix {what}"
  } else if not character.is_space() {
    expect plan_for("Ann", what, each(job, unicode_job)) fails Unfit {
      problems: [:untypable("Work", _)],
      editable: [],
    }
  }
}
