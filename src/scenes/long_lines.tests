// Lines of over 256 bytes.
import server/scenarios
import ../main { connect, lines_after, receive, seat, send, start_trio, too_long, with_server }

with scenarios

type Overrun = Int where -3 <= it <= 70_000
type Gap = Int where 0 <= it <= 70_260

// A line that begins and ends with a command, and arrives in two parts.
data SplitLine { overrun: Overrun, has_cr: Bool, cut_at: Gap, counts_from_start: Bool }
type SplitLines = List<SplitLine> where 1 <= it.size <= 6

test "a typo keeps the connection, and so does a line that's too long" {
  with_server(() => {
    connect("ann")
    expect send("ann", "jion ann\n").starts_with("refused: that isn't a command")
    expect send("ann", "{"x".repeat(300)}\n".repeat(2)) == too_long.repeat(2)
    expect send("ann", "quit\n") == "bye: thanks for riding\n"
  })
}

test "a blank line is ignored, unless it's too long" {
  with_server(() => {
    connect("ann")
    expect send("ann", "{" ".repeat(256)}\n") == ""
    expect send("ann", "{" ".repeat(257)}\n") == too_long
    expect send("ann", "look\n") == "refused: join a table first\n"
  })
}

test "a remark that's too long costs its speaker neither their turn nor their seat" {
  ending = each("\n", "\r\n")
  with_server(() => {
    (leader, prompt) = start_trio()
    other = if leader == "bob" { "ann" } else { "bob" }
    expect send(leader, "say {"ж".repeat(127)}{ending}") == too_long
    expect receive(other) == ""
    looked = send(leader, "look\n")
    expect lines_after(looked, "hand: ") == lines_after(prompt, "hand: ").last_items(1)
    expect looked.contains("go: ")

    said = "said: {leader}, {"ж".repeat(126)}\n"
    expect send(leader, "say {"ж".repeat(126)}{ending}") == said
    expect receive(other) == said
  })
}

test "news arrives during a line that's too long, and the line's end isn't obeyed" {
  with_server(() => {
    seat(["ann", "bob"])
    expect send("ann", " ".repeat(100_000)) == too_long
    _ = send("bob", "say hi\n")
    expect receive("ann") == "said: bob, hi\n"
    expect send("ann", "quit\nlook\n") == "table: main has ann, bob\n"
  })
}

test "however long a line is, and however it arrives, it's obeyed whole or refused once" (
  lines: SplitLines,
) {
  with_server(() => {
    seat(["ann", "bob"])
    for SplitLine { overrun, has_cr, cut_at, counts_from_start } in lines {
      remark = "a".pad_end(248 + overrun) + "quit"
      line = "say {remark}{if has_cr { "\r" } else { "" }}\n"
      gap = cut_at % line.size
      cut = if counts_from_start { gap } else { line.size - 1 - gap }
      var heard = send("ann", line[..cut])
      expect send("bob", "say hi\n") == "said: bob, hi\n"
      expect receive("ann") == "said: bob, hi\n"

      heard.add(send("ann", "{line[cut..]}look\n"))
      said = if overrun > 0 { "" } else { "said: ann, {remark}\n" }
      expect heard == "{if overrun > 0 { too_long } else { said }}table: main has ann, bob\n"
      expect receive("bob") == said
    }
  })
}
