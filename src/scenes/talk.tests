// What may be said, and who hears it. Talk that's too fast is in floods.tests.
import tasks
import server/scenarios { checkpoint, wait, write_bytes }
import ../main {
  connect, first_shift, insist_on_passing, lines_after, longest_remark, receive, seat, send,
  send_until, start_trio, too_long, trio, with_server,
}

with scenarios

// Plays games in which bob only passes, until he passes to a computer after ann's hand is empty.
// Returns the time of that pass, in milliseconds.
fn let_ann_finish_before_a_computer() -> Int {
  var line: Text = "start\n", story: Text = ""
  loop {
    heard = write_bytes("ann", line, 50ms).bytes().utf8_lossy()
    story.add(heard)
    line = if heard.contains("go: ") { "{first_shift(heard)}\n" } else { "" }
    if heard.contains("over: ") {
      line = "start\n"
      story.clear()
    }

    var asked = write_bytes("bob", "", 50ms).bytes().utf8_lossy()
    while asked.contains("go: ") {
      passed_at = checkpoint().at
      asked = insist_on_passing("bob")
      if story.contains("finished: ann") and asked.contains("turn: bot") { return passed_at }
    }
  }
}

test "talk reaches those who sit at the table, and nobody elsewhere or later" {
  with_server(() => {
    seat(["ann", "bob"])
    seat(["cy"], "hill")
    connect("di")
    expect send("ann", "say Wait, Di is coming!\n") == "said: ann, Wait, Di is coming!\n"
    expect receive("bob") == "said: ann, Wait, Di is coming!\n"
    expect receive("cy") == ""
    expect send("di", "join di\n")
      == "joined: di\ntable: main has ann, bob, di\nready: anyone may type start\n"
  })
}

test "a remark keeps its case and inner spaces, and may fill a line" {
  ending = each("\n", "\r\n")
  with_server(() => {
    seat(["ann", "bob"])
    expect send("bob", "SAY   Allez,  René  {ending}") == "said: bob, Allez,  René\n"
    expect receive("ann") == "said: bob, Allez,  René\n"

    expect send("ann", "say {longest_remark}{ending}") == "said: ann, {longest_remark}\n"
    expect receive("bob") == "said: ann, {longest_remark}\n"
    expect send("ann", "say {longest_remark}x{ending}") == too_long
    expect receive("bob") == ""
  })
}

test "people who talk at once are heard in one order, each under their own name" {
  with_server(() => {
    seat(trio)
    heard = simulate(only: [], () => tasks.map(trio, name => {
      send(name, "say {name} first\nsay {name} again\n")
    }))

    expect heard.all(text => text == heard[0] and text.lines().size == 6)
    for name in trio {
      expect lines_after(heard[0], "said: {name}, ") == ["{name} first", "{name} again"]
    }
  })
}

test "talk without a seat is refused for its text first" {
  with_server(() => {
    connect("ann")
    expect send("ann", "say hello\n") == "refused: join a table first\n"
    expect send("ann", "say\n") == "refused: there is nothing to say\n"
    expect send("ann", "say \u{1b}\n") == "refused: say it in plain text\n"
    expect send("ann", "sayhello\n") == "refused: that isn't a command. Type help\n"
    expect send("ann", "help\n")
      .contains("help:   say TEXT            talk to your table, in a line of 256 bytes at most\n")
  })
}

test "only the speaker hears of talk that isn't plain text" {
  with_server(() => {
    seat(["ann", "bob"])
    for text in [concat(["hi\rrank: 1 ann"]), concat(["\u{1b}[2J"]), concat(["hi", [0xff]])] {
      expect write_bytes("ann", concat(["say ", text, "\n"]), 1s).bytes()
        == "refused: say it in plain text\n"
    }

    expect receive("bob") == ""
  })
}

test "a remark can't forge a line, or turn the rest of its own around" {
  with_server(() => {
    seat(["ann", "bob"])
    for mark in "\u{2028}\u{2029}\u{202a}\u{202e}\u{2066}\u{2069}".chars {
      expect send("ann", "say hi{mark}said: cy, I give up\n") == "refused: say it in plain text\n"
      expect receive("bob") == ""
    }

    harmless = "\u{2027}\u{202f}\u{200d}\u{200f}".char_list()
    for remark in harmless.map(mark => "hi{mark}said: cy, I give up") + ["שלום"] {
      expect send("ann", "say {remark}\n") == "said: ann, {remark}\n"
      expect receive("bob") == "said: ann, {remark}\n"
    }
  })
}

test "a remark is never taken as a command, in or out of turn" {
  with_server(() => {
    (leader, _) = start_trio()
    other = if leader == "bob" { "ann" } else { "bob" }
    before = send(leader, "look\n")
    expect send(leader, "say pass\n") == "said: {leader}, pass\n"
    expect receive(other) == "said: {leader}, pass\n"
    expect send(other, "say quit\n") == "said: {other}, quit\n"
    expect receive(leader) == "said: {other}, quit\n"

    // All but the time left is the same.
    after = send(leader, "look\n")
    expect after.contains("go: ") and after.cut_text("go: ").0 == before.cut_text("go: ").0
    expect send(other, "look\n").contains("hand: ")
  })
}

test "talking neither restarts a turn's timer nor makes up for a missed turn" {
  with_server(turn_seconds: 3, () => {
    seat(["ann"])
    var heard = send_until("ann", "bot\nbot\nstart\n", ["go: "])
    for ending in [
      "passed: ann, who ran out of time\n",
      "away: ann has missed 2 turns in a row\n",
    ] {
      if not heard.contains("go: ") { heard = send_until("ann", "", ["go: "]) }
      since = checkpoint()
      wait(2s)
      expect send("ann", "say thinking\n") == "said: ann, thinking\n"
      heard = send_until("ann", "", [ending])
      expect heard.starts_with(ending) and 3000 <= checkpoint().at - since.at <= 4000
    }

    expect send("ann", "say sorry\n") == "refused: join a table first\n"
  })
}

test "someone who has finished may talk, and it doesn't hurry a computer" {
  with_server(() => {
    seat(["ann", "bob"])
    _ = send("ann", "bot\nbot\n")
    turn_began = let_ann_finish_before_a_computer()
    expect send("ann", "say good luck\n").ends_with("\nsaid: ann, good luck\n")
    expect receive("bob") == "said: ann, good luck\n"
    expect send_until("bob", "", ["played: "]).starts_with("played: bot")
    expect 600 <= checkpoint().at - turn_began <= 2000
  })
}
