// Turns a line from a player into a command.
import ./refusal { Refusal }

pub const max_name_size = 12

// Names are plain, so that one can't pass for another or for the server's own words.
pub type Name = Text where is_name(it)

fn is_name(word: Str) -> Bool {
  1 <= word.size <= max_name_size
    and word[0] is 'a'..='z'
    and word.bytes.all(byte => byte is 'a'..='z' | '0'..='9')
}

pub type Command = help | quit | join(room: Name, name: Name) | in_room(RoomCommand)
pub type RoomCommand = say(Text) | look

// Returns none for a blank line.
pub fn parse(bytes: [u8]) -> Command? fails Refusal {
  line = (bytes.utf8() else fail Refusal.unprintable).trim()
  if line.char_list().any(char => char.is_unsafe_to_print()) { fail Refusal.unprintable }

  lowered = line.lower_ascii()
  match lowered.words().list() {
    [] => none
    ["help"] => :help
    ["quit"] => :quit
    ["join", room, name] => :join(parse_name(room), parse_name(name))
    ["join", ..] => fail Refusal.bad_join
    ["say", _, ..] => :in_room(:say(line["say".size..].trim()))
    ["look"] => :in_room(:look)
    else => fail Refusal.unknown_command
  }
}

fn parse_name(word: Str) -> Name { Name.of(word) else fail Refusal.bad_name }
