import unicode

expect parse("  HELP ") == :help
expect parse("help me") fails BadCommand { .. }

expect parse_name("Ann2") == "ann2"
expect parse_name("a".repeat(16)) is not none

test "a name that could mislead other players is refused" {
  expect parse_name(each("", "ann wins", "ann\r", "\u{1b}[2J", "änn", "abcdefghijklmnopq")) is none
}

expect parse("join") == :join("fjord")
expect parse("join Cove") == :join("cove")
expect parse("join c*ve") fails BadCommand { .. }

expect parse("bot") == :bot(:easy)
expect parse("bot easy") == :bot(:easy)
expect parse("BOT HARD") == :bot(:hard)
expect parse("bot clever") fails BadCommand { .. }
expect parse("bot hard hard") fails BadCommand { .. }
expect parse_name("hard-1") is none

expect parse("dismiss HARD-1") == :dismiss("hard-1")
expect parse("dismiss") fails BadCommand { .. }
expect parse("dismiss easy-1 easy-2") fails BadCommand { .. }

expect parse("take 6") == :move(:draft(6))

test "a die is a number from 1 to 6" {
  word = each("", "0", "7", "-1", "six", "1 2", "99999999999999999999999")
  expect parse("take {word}") fails BadCommand { .. }
}

expect parse("throw 6 1 4 5") == :move(:throw(Throw { strength: 6, angle: 1, spin: 4, spot: 5 }))
expect parse("preview 6 1 4 5") == :preview(Throw { strength: 6, angle: 1, spin: 4, spot: 5 })

test "a preview with no spot compares the same dice from all five" {
  throws = List.filled_by(5, i => Throw { strength: 6, angle: 1, spin: 4, spot: i + 1 })
  expect parse("preview 6 1 4") == :compare(throws)
}

test "a throw needs three dice and a spot from 1 to 5" {
  numbers = each("", "1 2 3", "1 2 3 0", "1 2 3 6", "7 2 3 1", "1 2 3 4 5")
  expect parse("throw {numbers}") fails BadCommand { .. }
}

expect parse(" \tSaY\t Take  5 \t") == :say("Take  5")
expect parse("say say") == :say("say")
expect parse("say \t ") fails BadCommand { .. }
expect parse("sayhello") fails BadCommand { .. }

test "a remark may hold any character but a control, wherever it stands" {
  for code in 0..0x200 {
    char = Char.of(u32(code)) else panic("these are all characters")
    if char is ' ' | '\t' { continue }
    for remark in ["{char}a", "a{char}b", "a{char}", "{char}"] {
      if code < 32 or 127 <= code < 160 {
        expect parse("say {remark}") fails BadCommand { .. }
      } else {
        expect parse("say {remark}") == :say(remark)
      }
    }
  }
}

// Unicode's own tables say which characters break a line or steer its direction. The three marks
// among those act only as an unseen letter would, and right-to-left writing needs them.
test "of all Unicode, only controls and what breaks or turns a line are refused in a remark" {
  ranges = unicode.property_ranges("Bidi_Control") else panic("Unicode has that property")
  for code in 0..=0x10ffff {
    char = Char.of(u32(code)) else continue
    turns_text = ranges.chunks(2).any(range => range[0] <= code <= range[1])
      and char is not '\u{61c}' | '\u{200e}' | '\u{200f}'
    if turns_text or unicode.category(char) is :control | :line_separator | :paragraph_separator {
      expect parse("say a{char}b") fails BadCommand { .. }
    } else {
      expect parse("say a{char}b") == :say("a{char}b")
    }
  }
}

test "only a space or a tab can part say from its remark" {
  expect parse("say{each("\r", "\u{b}", "\u{c}", "\u{a0}")}hello") fails BadCommand { .. }
}
