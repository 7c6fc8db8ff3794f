// Who is told what. Nothing here changes the table.
part of room

fn Room.announce(self, edit mail: Mail, text: Str) {
  claim every reader: ClientId {
    text_for(mail.letters(), reader)
      == text_for((old mail).letters(), reader) + if @has_client(reader) { text + "\n" } else { "" }
  }

  for at, seat in @seats {
    invariant every reader: ClientId {
      text_for(mail.letters(), reader)
        == text_for((old mail).letters(), reader)
          + if @seats[..at].any(each => each.client == reader) { text + "\n" } else { "" }
    }

    if seat.client is some(client) { mail.tell(client, text) }
  }
}

pub fn Room.say(self, edit mail: Mail, client: ClientId, remark: Remark) {
  require @has_client(client)
  claim never panics

  // Each person here gets the line once, and nobody else gets anything.
  claim every reader: ClientId {
    text_for(mail.letters(), reader)
      == text_for((old mail).letters(), reader)
        + if @has_client(reader) { @said_line(client, remark) } else { "" }
  }

  @announce(edit mail, words.said(@seats[@seat_of(client)].name, remark))
}

pub fn Room.look(self, edit mail: Mail, client: ClientId, now: MonotonicTime) {
  require @has_client(client)
  claim never panics

  mail.tell(client, @roll_call())
  Race { game: shown, turn_ends, .. } = @race else return
  at = @seat_of(client)
  name = @seats[at].name
  mail.tell(client, words.route(shown.route()))
  @show(edit mail, at, shown, words.turn)
  if name == shown.on_turn() {
    // A turn may be up to a second overdue before it's ended.
    return @prompt(edit mail, shown, max(turn_ends - now, 0s))
  }

  @show(edit mail, at, shown, words.cards)
  if shown.is_racing(name) { @show(edit mail, at, shown, words.hand) }
}

fn Room.roll_call(self) -> Text {
  words.roll_call(@name, @seats.map(seat => words.sitter(seat.name, seat.is_computer())))
}

// This and `prompt` are the only ways to show a player's cards, as main.stet claims. Each returns
// nothing, and sends one letter, to the person whose cards it read. For a computer it sends none.
fn Room.show(self, edit mail: Mail, at: Int, shown: Game, describe: pure fn(View) -> Text) {
  claim match @seats[at].client {
    some(owner) => mail.has_gained(old mail, owner, describe(shown.view(@seats[at].name)))
    none => mail == old mail
  }

  client = @seats[at].client else return
  mail.tell(client, describe(shown.view(@seats[at].name)))
}

fn Room.prompt(self, edit mail: Mail, shown: Game, time_left: Duration) {
  spec rider = shown.on_turn()
  claim @seats.any(seat => {
    seat.name == rider and match seat.client {
      some(owner) => mail.has_gained(
        old mail,
        owner,
        words.prompt(shown.view(rider), shown.shifts(rider), time_left),
      )
      none => mail == old mail
    }
  })

  Seat { client: some(client), name, .. } = @seats[@seat_on_turn(shown)] else return
  mail.tell(client, words.prompt(shown.view(name), shown.shifts(name), time_left))
}

fn Room.show_each(self, edit mail: Mail, shown: Game, describe: pure fn(View) -> Text) {
  for at in 0..@seats.size { @show(edit mail, at, shown, describe) }
}
