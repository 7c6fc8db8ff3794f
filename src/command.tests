expect parse("join ann") == :join("ann", "main")
expect parse("  JOIN\tAnn  Club7 ") == :join("ann", "club7")
expect parse("join abcdefghijklmnop") == :join("abcdefghijklmnop", "main")
expect parse("join abcdefghijklmnopq") fails :bad_name
expect parse("join ann: club") fails :bad_name
expect parse("join ann \u{1b}[2J") fails :bad_name
expect parse("join") fails :unknown_command
expect parse([0xff, 0]) fails :unknown_command
