expect parse("join ann") == :join("ann", "main")
expect parse("  JOIN\tAnn  Club7 ") == :join("ann", "club7")
expect parse("join abcdefghijklmnop") == :join("abcdefghijklmnop", "main")
expect parse("join abcdefghijklmnopq") fails :bad_name
expect parse("join ann: club") fails :bad_name
expect parse("join ann \u{1b}[2J") fails :bad_name
expect parse("join") fails :unknown_command
expect parse([0xff, 0]) fails :unknown_command

expect parse("front 10") == :play(:front(10))
expect parse("rear 32") == :play(:rear(32))
expect parse("both 24 16") == :play(:both(front: 24, rear: 16))
expect parse("both 24") fails :unknown_command

test "only a sprocket's size is a card" {
  word = each("8", "13", "34", "0", "-12", "12.0", "twelve", "99999999999999999999")
  expect parse("rear {word}") fails :bad_card
}

expect parse("say pass") == :say("pass")
expect parse(" \tSaY\t Allez,  René \t\r") == :say("Allez,  René")
expect parse("say say") == :say("say")
expect parse("say \u{a0}🚲\u{fffd}") == :say("\u{a0}🚲\u{fffd}")
expect parse("say") fails :nothing_to_say
expect parse("say \t\r ") fails :nothing_to_say
expect parse("sayhello") fails :unknown_command
expect parse(concat(["say", [0xff]])) fails :unknown_command

test "of all characters, only controls, line breaks and overrides of direction can't be said" {
  set_time_limit(120s)
  for code in 0..=0x10_ffff {
    text = "a{Char.of(u32(code)) else continue}b"
    if code < 32 or 127 <= code < 160 or 0x2028 <= code <= 0x202e or 0x2066 <= code <= 0x2069 {
      expect parse("say {text}") fails :not_plain_text
    } else {
      expect parse("say {text}") is :say(remark) and remark == text
    }
  }
}

test "a remark loses no other control character from its ends" {
  line = each("say \u{c}", "say\u{c}hi", "say hi\u{c}", "say hi\u{b}", "say hi\u{85}", "say \u{0}")
  expect parse(line) fails :not_plain_text
}

test "a remark has to be UTF-8" {
  // These are a byte that's never used, half a character, an overlong line feed and a surrogate.
  bytes: List<u8> = each([0xff], [0xc3], [0xc0, 0x8a], [0xed, 0xa0, 0x80])
  expect parse(concat(["say hi", bytes])) fails :not_plain_text
}
