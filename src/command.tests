expect parse("join ann") == :join("ann", "main")
expect parse("  JOIN\tAnn  Club7 ") == :join("ann", "club7")
expect parse("join abcdefghijklmnop") == :join("abcdefghijklmnop", "main")
expect parse("join abcdefghijklmnopq") fails :bad_name
expect parse("join ann: club") fails :bad_name
expect parse("join ann \u{1b}[2J") fails :bad_name
expect parse("join") fails :unknown_command
expect parse([0xff, 0]) fails :unknown_command

expect parse("front 10") == :play(:front(10))
expect parse("rear 32") == :play(:rear(32))
expect parse("both 24 16") == :play(:both(front: 24, rear: 16))
expect parse("both 24") fails :unknown_command

test "only a sprocket's size is a card" {
  word = each("8", "13", "34", "0", "-12", "12.0", "twelve", "99999999999999999999")
  expect parse("rear {word}") fails :bad_card
}
