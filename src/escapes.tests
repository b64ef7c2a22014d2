import ./helpers { escaped }

// In the output, ^ stands for Esc. The result has each control in angle brackets.
fn divided(output: Str) -> Text {
  var lexer = Lexer.new(), listed = ""
  for character in escaped(output).chars {
    match lexer.read(character) else continue {
      :character(plain) => listed.push_char(plain)
      :control(control) => listed.add("<{control.text}>")
      :garbled => listed.add("<garbled>")
    }
  }

  listed
}

test divided {
  "a^[?2Jb^7c^(Ad^(%5e"              => "a<[?2J>b<7>c<(A>d<(%5>e"
  "^[1;2$za^([b"                     => "<[1;2$z>a<([>b"
  "\u{9b}2Ja\u{85}"                  => "<[2J>a<E>"
  "^[1\r\u{7f}0C"                    => "\r<[10C>"
  "^[1\u{18}C^[2^[3C"                => "C<[3C>"
  "^[1éC"                            => "<garbled>C"
  "^]0;é\n\u{7}a^]0;x^\\b"           => "a<\\>b"
  "^P1$qm\u{7}x^\\a^_x\u{7}x\u{9c}b" => "<P1$q><\\>a<\\>b"
}

expect Control { text: "[?1;;99999h" }.name() == "[?h"
expect Control { text: "[?1;;99999h" }.numbers() == [1, 0, 0xffff]
expect Control { text: "[J" }.numbers() == [0]
expect Control { text: "[4:3m" }.numbers() is none
expect Control { text: "(0" }.name() == "(0"

test "only the start of an endless control is kept, and its numbers aren't trusted" {
  var lexer = Lexer.new()
  for character in "\u{1b}[{"1;".repeat(1000)}".chars { expect lexer.read(character) is none }
  expect lexer.control.size == 256
  expect lexer.read('m') is some(:control(control))
    and control.name() == "[m"
    and control.numbers() is none
}
