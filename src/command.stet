// Turns a line from a player into a command.
import ./bot { BotCount }
import ./circle { Arc }
import ./game { Move }
import ./refusal { Refusal }

const max_name_size = 12

// These mean something else in a vote or in the news, or label a row of the chart.
const reserved_words: List<Text> = [
  "all", "but", "none", "everyone", "nobody", "you", "spot", "promised", "drawn", "spirit",
]

// Names are plain, so that one can't pass for another or for the server's own words.
pub type Name = Text where is_name(it)

fn is_name(word: Str) -> Bool {
  1 <= word.size <= max_name_size
    and word[0] is 'a'..='z'
    and word.bytes.all(byte => byte is 'a'..='z' | '0'..='9')
}

pub type Command =
  | help
  | rules
  | quit
  | join(room: Name, name: Name)
  | rejoin(room: Name, key: Text)
  | in_room(RoomCommand)

pub type RoomCommand =
  | say(Text)
  | look
  | history
  | bots(BotCount)
  | start
  | hurry
  | play(Move)
  | trust(List<Text>)
  | trust_all_but(List<Text>)

// Returns none for a blank line.
pub fn parse(bytes: [u8]) -> Command? fails Refusal {
  line = (bytes.utf8() else fail Refusal.unprintable).trim()
  if line.char_list().any(char => char.is_unsafe_to_print()) { fail Refusal.unprintable }

  lowered = line.lower_ascii()
  words = lowered.words().list()
  match words {
    [] => none
    ["help"] => :help
    ["rules"] => :rules
    ["quit"] => :quit
    ["join", room, name] => {
      if reserved_words.has(name) or bot.is_name(name) { fail Refusal.reserved_name }
      :join(parse_name(room), parse_name(name))
    }
    ["join", ..] => fail Refusal.bad_join
    ["rejoin", room, key] => :rejoin(parse_name(room), key)
    ["rejoin", ..] => fail Refusal.bad_rejoin
    ["say", _, ..] => :in_room(:say(line["say".size..].trim()))
    else => :in_room(parse_room_command(words))
  }
}

fn parse_room_command(words: [Str]) -> RoomCommand {
  match words {
    ["look"] => :look
    ["history"] => :history
    ["bots", count] => :bots(parse_bot_count(count) else fail Refusal.bad_bots)
    ["bots", ..] => fail Refusal.bad_bots
    ["start"] => :start
    ["hurry"] => :hurry
    ["promise", arc] => :play(:promise(parse_arc(arc) else fail Refusal.bad_promise))
    ["promise", ..] => fail Refusal.bad_promise
    ["ready"] => :play(:ready)
    ["draw"] => fail Refusal.bad_draw
    ["draw", "all"] => :play(:draw_all)
    ["draw", "none"] => :play(:draw([]))
    ["draw", ..] => :play(:draw(words[1..].map(arc => parse_arc(arc) else fail Refusal.bad_draw)))
    ["examine", spot] => :play(:examine(parse_spot(spot) else fail Refusal.bad_examine))
    ["examine", ..] => fail Refusal.bad_examine
    ["trust"] | ["trust", "all", "but"] => fail Refusal.bad_trust
    ["trust", "none"] => :trust([])
    ["trust", "all"] => :trust_all_but([])
    ["trust", "all", "but", ..] => :trust_all_but(parse_names(words[3..]))
    ["trust", ..] => :trust(parse_names(words[1..]))
    else => fail Refusal.unknown_command
  }
}

// The game checks that the spots are on its circle.
fn parse_arc(word: Str) -> Arc? {
  (first, last) = word.cut('-')
  Arc { first: try parse_spot(first), last: try parse_spot(last else first) }
}

fn parse_spot(word: Str) -> Int? { Int.of(try word.parse_digits(10)) }

fn parse_bot_count(word: Str) -> BotCount? { BotCount.of(try word.parse_digits(10)) }

// The server puts commas in a list of names, so a player may too.
fn parse_names(words: [Str]) -> List<Text> { words.map(word => copy word.trim_suffix(",")) }

fn parse_name(word: Str) -> Name { Name.of(word) else fail Refusal.bad_name }
