// Each reason to refuse a line, with what the player is told.

pub table Refusal  | message: Str {
  unknown_command  | "That isn't a command. Type `help` for the list, or `say TEXT` to talk."
  unprintable      | "A line has to be UTF-8 text with no control characters."
  line_too_long    | "That line is too long."
  bad_join         | "Type `join ROOM NAME`, as in `join attic ann`."
  bad_name         | "A name is 1 to 12 letters or digits from a-z and 0-9, and begins with a letter."
  not_in_a_room    | "Join a room first, as in `join attic ann`."
  in_a_room        | "You're already in a room."
  name_taken       | "Someone in that room already has that name."
  room_full        | "That room already has eight apprentices."
  too_few          | "A game needs at least five apprentices."
  wrong_phase      | "It isn't the time for that. Type `look` to see what's next."
  sitting_out      | "You're sitting out tonight."
  no_such_spot     | "The circle has no such spot."
  late_shrink      | "Time is nearly up, so a promise may only grow. Keep every spot of your arc."
  not_promised     | "You can only draw inside the arc that you promised."
  not_enough_chalk | "You don't hold that much chalk. Each spot takes one piece."
  reserved_name    | "The game uses that word, so choose another name."
  bad_promise      | "Type `promise FIRST-LAST`, as in `promise 3-8`."
  bad_draw         | "Type `draw all`, `draw none`, or arcs and spots, as in `draw 3-5 7`."
  bad_examine      | "Type `examine SPOT`, as in `examine 7`."
  bad_trust        | "Type `trust NAME NAME ...`, `trust all`, `trust all but NAME` or `trust none`."
  no_such_player   | "Nobody in the game has that name."
  no_game          | "No game is going on. Type `start` to begin one."
  game_going_on    | "A game is going on in that room."
  silence          | "Hush! The circle is drawn in silence."
  bad_rejoin       | "Type `rejoin ROOM KEY`, as you were told when the game began."
  wrong_key        | "That room has no seat with that key. Its game may be over. If so, connect again, `join` the room and type `history`."
  bad_bots         | "Type `bots N`, with a number from 0 to 7, as in `bots 4`."
  too_many_bots    | "That would make more than eight apprentices."
  late_hurry       | "This phase has 30 seconds or less left, so it's too late to hurry it."
  already_hurried  | "This phase has already been hurried."
}
