// One table of players. It uses no port: what it has to say goes into the caller's Mail.
import ./command { Name }

const max_players = 6

pub type ClientId = Int
pub type Refusal = name_taken | table_full

// Lines for clients, in the order that they should arrive.
pub data Mail { letters: List<(ClientId, Text)> = [] }

pub fn Mail.tell(edit self, client: ClientId, text: Str) { @letters.push((client, "{text}\n")) }

data Seat { client: ClientId, name: Name }

pub type Room { name: Name, seats: List<Seat> = [] }
  claim @seats.size <= max_players

pub fn Room.new(name: Name) -> Room { Room { name } }

pub fn Room.is_empty(self) -> Bool { @seats.is_empty() }

fn Room.announce(self, edit mail: Mail, text: Str) {
  for seat in @seats { mail.tell(seat.client, text) }
}

fn Room.seat_of(self, client: ClientId) -> Int {
  @seats.find_where(seat => seat.client == client) else panic("the client sits elsewhere")
}

fn Room.roll_call(self) -> Text {
  "table: {@name} has {@seats.map(seat => seat.name).join(", ")}"
}

pub fn Room.join(edit self, edit mail: Mail, client: ClientId, name: Name) fails Refusal {
  if @seats.size >= max_players { fail Refusal.table_full }
  if @seats.any(seat => seat.name == name) { fail Refusal.name_taken }
  @seats.push(Seat { client, name })
  @announce(edit mail, "joined: {name}\n{@roll_call()}")
}

pub fn Room.leave(edit self, edit mail: Mail, client: ClientId) {
  at = @seat_of(client)
  @announce(edit mail, "left: {@seats[at].name}")
  @seats.remove(at)
  @announce(edit mail, @roll_call())
}

pub table Refusal.explain(self) -> Str {
  :name_taken => "someone at that table has that name"
  :table_full => "that table is full"
}
