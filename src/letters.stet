// Lines for clients, in the order that they should arrive.

pub type ClientId = Int

// Code that could read a letter could send it on to someone else. So that takes a call of
// `letters`, and main.stet says what may call it.
pub type Mail { written: List<(ClientId, Text)> = [] }

pub fn Mail.new() -> Mail { Mail {} }

pub fn Mail.letters(self) -> [(ClientId, Text)] { @written }

pub fn Mail.sizes(self) -> List<(ClientId, Size)> {
  @written.map(letter => (letter.0, letter.1.size))
}

pub fn Mail.tell(edit self, client: ClientId, text: Str) { @written.push((client, "{text}\n")) }

// Whether this is the earlier mail and one more letter, with this text for this client.
pub spec fn Mail.has_gained(self, earlier: Mail, client: ClientId, text: Str) -> Bool {
  count = earlier.written.size
  @written.size == count + 1
    and @written[..count] == earlier.written
    and @written[count].0 == client
    and @written[count].1 == text + "\n"
}

pub spec fn text_for(letters: [(ClientId, Text)], client: ClientId) -> [u8] {
  letters.flat_map(letter => if letter.0 == client { letter.1 } else { "" })
}
