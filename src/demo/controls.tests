// Terminal controls, which carry either follows or refuses. In the output, ^ stands for Esc.
import ../helpers { copy_key, switch_key }
import ../office { Side }
import ./desk { Desk, copied, escape, offer }
import ./tenancy { Request, at_each_value, labels, to_prompt }

fn cannot_follow(name: Str) -> Text {
  "Nothing was typed. {name} draws its screen in a way that carry can't follow. Press Esc to go on."
}

// A selective erase leaves these alone.
const protected_labels = `^[1"q` + labels + `^[0"q`

const ann = Request { details: ["Tap drips. Key is under the mat"] }

const bob = Request {
  number: "R-2",
  tenant: "Bob Ray",
  phone: "",
  apartment: "7",
  details: ["Door stuck"],
}

const bobs_job = "R-2|ALD-03-007|3|BOB RAY||Door stuck|||"

fn showing_ann() -> Desk {
  var desk = Desk.new()
  desk.output(:source, "^[2J{protected_labels}{ann.values()}")
  desk
}

test "a record isn't copied after a selective erase, or one of a rectangle" {
  erasing = each("^[?2J", "^[?K", "^[AREA$z", `^[AREA${`, "^[32;AREA$x")
  var desk = showing_ann()
  desk.output(:source, at_each_value(erasing) + bob.values(), each(1, 4096))
  expect desk.copy_record() == cannot_follow("Tenancy") and desk.has_sent_nothing()
}

test "a pound sign in the British character set isn't copied as #" {
  var desk = showing_ann()
  desk.output(:source, "^[5;13H^[KTap ^(A#^(B5{to_prompt}", each(1, 4096))
  expect desk.copy_record() == `Nothing was typed. Work can't take the character "£". ` + offer
}

test "a record is copied once it's been cleared in the ordinary way" {
  clearing = each(
    "^[?2J^[2J{protected_labels}",
    at_each_value("^[1;31m^]0;Bob’s request\u{7}\u{7}^[5 q^[WIDTHX^[m"),
  )

  var desk = showing_ann()
  desk.output(:source, clearing + bob.values(), each(1, 4096))
  expect desk.copy_record() == copied and desk.job() == bobs_job
}

test "an unknown control is refused though it changes no text, until the screen is cleared" {
  var desk = Desk.new()
  desk.output(:source, "^[0%m")
  expect desk.copy_record() == cannot_follow("Tenancy") and desk.has_sent_nothing()

  desk.press([escape])
  desk.output(:source, "^[2J" + labels + Request {}.values())
  expect desk.copy_record() == copied
  expect desk.job() == "R-1|ALD-03-012|3|ANN LEE|020 7946 0112|Tap drips.|||"
}

test "a form that can't be followed is refused until it's cleared or started again" {
  var desk = Desk.new()
  desk.output(:destination, "^[?K")
  desk.draw_form()
  expect desk.copy_record() == cannot_follow("Jobs") and desk.has_sent_nothing()
  desk.press([escape])
  expect desk.copy_record() == cannot_follow("Jobs") and desk.has_sent_nothing()

  desk.press([escape])
  if each(false, true) {
    desk.switcher.handle_exit(:destination, "has ended")
    desk.press([switch_key, "\r", switch_key])
  } else {
    desk.output(:destination, "^[2J")
  }

  desk.draw_form()
  expect desk.copy_record() == copied
}

test "a copy stops typing once either screen can't be followed" {
  (side, name) = each((Side.source, "Tenancy"), (Side.destination, "Jobs"))
  var desk = Desk.new()
  desk.press([copy_key])
  while desk.jobs.received.is_empty() { desk.wait() }

  desk.output(side, "^[?K")
  desk.wait()
  expect desk.jobs.received == "R-1".bytes
  expect desk.bar()
    == cannot_follow(name).replace("Nothing was typed.", "Don't submit this form as it is.")
}

test "a screen that's cleared before it has settled isn't refused" {
  var desk = showing_ann()
  desk.output(:source, "^[?2J")
  desk.press([copy_key])
  desk.switcher.advance(desk.now)
  desk.output(:source, "^[2J{protected_labels}{bob.values()}")
  expect desk.copy_record() == copied and desk.job() == bobs_job
}

// Output that begins at Ann's details, and the details that an xterm then shows. LABELS stands for
// drawing the rest of her request again.
const redrawings: List<(Text, Text)> = [
  ("^[?KLeak", "Leak"),
  ("^[?JLeak^[9HCommand:", "Leak"),
  ("\u{9b}KLeak", "Leak"),
  ("^[?\u{0}0\u{7f}KLeak", "Leak"),
  ("^]0;title^[?KLeak", "Leak"),
  ("^]0;title\u{9c}Leak^[K", "Leak"),
  ("^[K^Pzz\u{7}no^\\Leak", "Leak"),
  ("^[5;16;5;80$z", "Tap"),
  ("^[6;16;6;80;1;5;16;1$v", "Tap"),
  ("^[5;6r^[5;13H^[11'~^[r", "Key is under the mat"),
  ("^[5;6r^[5;16H^[70'}^[r", "Tap"),
  ("^[5;6r^[11 @^[r^[5HDetails:    ", "Key is under the mat"),
  ("^[5;6r^[70 A^[r^[5H^[12XDetails:^[5;13HLeak^[5;70H^[K", "Leak"),
  ("^[?69h^[13;22s^[5;13H^[10P^[?69l^[5;13HLeak.", "Leak. Key is under the mat"),
  ("^[?45h^[6H\u{8}^[64D^[K", "Tap"),
  ("^[?1048h^[7H^[?1048l^[KLeak", "Leak"),
  ("^7^[7H^[?1049l^[KLeak", "Leak"),
  ("^[?1049hLABELSold text^[?1049hLABELSLeak", "Leak"),
  ("^[7H^[?47h^[5;13H^[?47l^[KLeak", "Leak"),
  ("^[?40h^[?3lLABELSLeak", "Leak"),
  ("^[?6s^[3;20r^[?6h^[?6r^[5;13H^[KLeak^[?6l", "Leak"),
  ("^[?2l^KLeak^<", "Leak"),
  ("^[5iPrinted^[4i", "Tap drips. Key is under the mat"),
  ("^[K^)A\u{e}#\u{f}5", "£5"),
  ("^[K^*A^N#5", "£5"),
  ("^[K^+A^o#\u{f}5", "£5"),

  // What one screen lost isn't made good by clearing the other.
  ("^[?KLeak^[?1049h^[2J^[?1049l", "Leak"),
  ("^[?47hLABELSLeak^[?47l^[2J^[?47hLABELS^[5;18Hhere", "Leak here"),

  // Nor does clearing the screen end a mode.
  ("^(A^[2JLABELS#5", "£5"),
  ("^(K^[2JLABELST}r", "Tür"),
  ("^(A^7^(B^[2JLABELS^8#5", "£5"),
  ("^(A^[?1049h^(B^7^[?1049l^[2JLABELS#5", "£5"),
  ("^%@^[2JLABELS£5", "Â£5"),
  ("^[?69h^[1;70s^[2JLABELSTap^[5;71H12^[5;16H^[99P", "Tap 12"),
  ("^[?45h^[2JLABELSTap drips^[6H\u{8}^[64D^[K", "Tap"),
]

test "however the details are drawn again, they're read as an xterm shows them or refused" {
  (output, details) = each(redrawings)
  rest = protected_labels + Request { ..ann, details: [] }.values() + "^[5;13H"
  var desk = showing_ann(), plain = Desk.new(request: Request { details: [details] })
  desk.output(:source, "^[5;13H{output.replace("LABELS", rest)}{to_prompt}", each(1, 4096))

  report = desk.copy_record()
  if report == cannot_follow("Tenancy") {
    expect desk.has_sent_nothing()
  } else {
    expect report == plain.copy_record() and desk.job() == plain.job()
  }
}

const textless_controls: List<Text> = [
  "\u{7}",
  "\u{0}",
  "\u{e}\u{f}",
  "\u{99}",
  "^[38;5;8m",
  "^[38:2::1:2:3;4:3;5m",
  "^(B^[m",
  "^[3 q",
  "^]2;Über [?2J\u{7}",
  "^]8;;link^\\",
  "^]4;1;rgb:ff/00/00^\\",
  "^P$qm^\\",
  "^P+q544e^\\",
  "^_x^\\",
  "^[22;0;0t",
  "^[?5h^[?5l",
  "^[?25l^[?12;25h",
  "^[?1h^=",
  "^[?1l^>",
  "^[?1006;1000h",
  "^[?2004h",
  "^[?1001s^[?1001r",
  "^[?2026h^[?2026l",
  "^[!p^[?3;4l^[4l",
  "^[>4;2m",
  "^[>1u",
  "^[<u",
  "^[?u",
  "^[c",
  "^[>c",
  "^[6n",
  "^[?7$p",
  `^[1"q`,
  `^[62;1"p`,
  "^[1;1;5;80;7$r",
  "^[2*x",
  "^V^W",
  "^[3J",
  "^[1q",
  "^)0",
  "^)K",
  "^*A",
  "^(K^(B",
  "^%G",
  "^ F",
  "^#5",
  "^[?40h",
  "^[?45h",
  "^[?69h",
  "^[?69l",
  "^[i",
  "^[1;2;3;4;5T",
  "^[?2\u{18}",
]

test "a control that's known to change no text never causes a refusal" {
  var desk = showing_ann()
  desk.output(:source, at_each_value("^[WIDTHX") + each(textless_controls) + bob.values())
  expect desk.copy_record() == copied and desk.job() == bobs_job
}
