// What a player may type.
import ./gear { Shift, Teeth }

pub const max_line_size = 256  // in bytes, not counting the line's ending

// Others see a name, so it can't hold anything that would pass for a message or upset a terminal.
pub type Name = Text where 1 <= it.size <= 16 and it.bytes.all(c => c is 'a'..='z' | '0'..='9')

// What a player says, which others see too.
pub type Remark = Text where not it.is_empty() and not has_unsafe_character(it)

// Whether it has a control character, a line or paragraph separator, or an override of direction.
fn has_unsafe_character(text: Str) -> Bool {
  text.bytes.any(byte => byte < ' ' or byte == 0x7f)
    or text.chars.any(c => Int(c) is 0x80..=0x9f | 0x2028..=0x202e | 0x2066..=0x2069)
}

// Where Unicode requires a new line, and what else Python's `splitlines` splits at.
const line_breaks = "\n\u{b}\u{c}\r\u{1c}\u{1d}\u{1e}\u{85}\u{2028}\u{2029}"

// Unicode's embeddings, overrides and isolates, which set the direction of all that follows.
const direction_controls =
  "\u{202a}\u{202b}\u{202c}\u{202d}\u{202e}\u{2066}\u{2067}\u{2068}\u{2069}"

// No name or remark can end the line that it's shown in, start an escape sequence or override the
// line's direction.
pub proof fn stays_on_its_line(name: Name, remark: Remark) {
  claim every byte in name.bytes + remark.bytes { byte >= ' ' and byte != 0x7f }
  claim every c in remark.chars {
    not line_breaks.chars.has(c) and not direction_controls.chars.has(c)
  }
}

const padding = ascii_set(" \t\r")

pub type Command =
  | join(player: Name, table_name: Name)
  | bot
  | unbot
  | start
  | play(Shift)
  | pass
  | look
  | say(Remark)
  | leave
  | help
  | quit

pub type Mistake = unknown_command | bad_name | bad_card | nothing_to_say | not_plain_text

fn parse_name(word: Str) -> Name { Name.of(word) else fail Mistake.bad_name }

fn parse_card(word: Str) -> Teeth {
  Teeth.of(word.to_int() else fail Mistake.bad_card) else fail Mistake.bad_card
}

fn parse_remark(typed: [u8]) -> Remark {
  text = typed.trim_chars(padding).utf8() else fail Mistake.not_plain_text
  if text.is_empty() { fail Mistake.nothing_to_say }
  Remark.of(text) else fail Mistake.not_plain_text
}

// Case and extra spaces don't matter, except within a remark.
pub fn parse(line: [u8]) -> Command fails Mistake {
  text = line.utf8_lossy().lower_ascii()
  match text.words().list() {
    ["join", player] => :join(parse_name(player), "main")
    ["join", player, table_name] => :join(parse_name(player), parse_name(table_name))
    ["bot"] => :bot
    ["unbot"] => :unbot
    ["start"] => :start
    ["front", card] => :play(:front(parse_card(card)))
    ["rear", card] => :play(:rear(parse_card(card)))
    ["both", front, rear] => :play(:both(parse_card(front), parse_card(rear)))
    ["pass"] => :pass
    ["look"] => :look
    ["say", ..] => :say(parse_remark(line.trim_start()["say".size..]))
    ["leave"] => :leave
    ["help"] => :help
    ["quit"] => :quit
    else => fail Mistake.unknown_command
  }
}
