# The Gap in the Chalk

This is a server for a hidden-traitor game, which people play by typing lines over TCP. Five to eight apprentices must close a chalk circle before a mischievous spirit arrives, but one of them wants it to get in. Each promises an arc in public and draws in secret, and the group then tries to trace each breach to a broken promise. Bots can fill the empty seats, so one person is enough for a game.

## Running a game

Build the server and start it. It prints `listening on 127.0.0.1:9000` when it's ready.

    stet build
    tmp/main --listen 127.0.0.1:9000

Each player connects with any line-by-line client, as with `nc 127.0.0.1 9000`, and joins the same room under their own name. Once five to eight are in the room, anyone types `start`. The server prompts for each move, and `rules` and `help` explain the rest.

Here Ann practices alone, with four bots. She types the lines that are marked `>`. The lines that are marked `*` vary by lot, since they give her key, her role, the arcs, her chalk and where the spirit gets in. Neither mark is typed or sent.

```
  THE GAP IN THE CHALK
  Five to eight apprentices must close a circle, and one of them wants it to fail.
  Type `join ROOM NAME` to meet your friends in a room, or `rules` or `help`.
> join attic ann
  ann joins. Here: ann. Waiting for 4 more. Type `bots 4` to make five.
> bots 4
  ann asks for 4 bots. Here: ann, bot1, bot2, bot3, bot4. Anyone may type `start`.
> start
* If you're cut off, connect again and type `rejoin attic 8aa2ddb018b7d52d27c717bbe3b4495c`.
* You are LOYAL. Close the circle on 3 nights. One of the others wants it open.
  Each phase ends when everyone has moved, or after 180s.

  == Night 1: promising (held 0, breached 0) ==
                              1 11111 11112 22222
    spot            12345 67890 12345 67890 12345
*   ann      11-15  ..... ..... ##### ..... .....
*   bot1      21-1  #.... ..... ..... ..... #####
*   bot2      6-11  ..... ##### #.... ..... .....
*   bot3       1-6  ##### #.... ..... ..... .....
*   bot4     16-21  ..... ..... ..... ##### #....
*   promised        21111 21111 21111 11111 21111
* Your arc is 11-15. You have 0 chalk saved, and will be dealt 4 to 7.
  Type `promise FIRST-LAST` to change your arc, and `ready` when you agree with them all.
> ready
  ann is ready.
  The promises are made.

  == Night 1: drawing (held 0, breached 0) ==
                              1 11111 11112 22222
    spot            12345 67890 12345 67890 12345
*   ann      11-15  ..... ..... ##### ..... .....
*   bot1      21-1  #.... ..... ..... ..... #####
*   bot2      6-11  ..... ##### #.... ..... .....
*   bot3       1-6  ##### #.... ..... ..... .....
*   bot4     16-21  ..... ..... ..... ##### #....
*   promised        21111 21111 21111 11111 21111
* You hold 7 chalk. You promised 11-15, which takes 5. No talking!
* Type `draw all`, or pick arcs and spots, as in `draw 12-15`.
> draw none
* In secret, you draw none, and keep 7 chalk.
* A cold giggle! THE SPIRIT GETS IN, somewhere in 10-19.

  == Night 1: examining (held 0, breached 1) ==
                              1 11111 11112 22222
    spot            12345 67890 12345 67890 12345
*   ann      11-15  ..... ..... ##### ..... .....
*   bot1      21-1  #.... ..... ..... ..... #####
*   bot2      6-11  ..... ##### #.... ..... .....
*   bot3       1-6  ##### #.... ..... ..... .....
*   bot4     16-21  ..... ..... ..... ##### #....
*   promised        21111 21111 21111 11111 21111
*   spirit   10-19            ~ ~~~~~ ~~~~
  Type `examine SPOT`. The layers are counted at the most popular spot.
> quit
  Goodbye.
```

The chart shows the circle unrolled, and a spot's number is read downward. A `#` marks a promised spot, the `promised` row counts the promises on each spot, and `~` marks the stretch where the spirit got in. Ann drew none of her arc, so there was sure to be a gap.

Anyone who knows a room's name can take its free seats, change its bots or start its game, and can't be put out. So choose a name that's hard to guess, of up to 12 letters and digits, and tell only your friends.

To let other machines in, listen on `0.0.0.0:9000`. A phase lasts three minutes at most, which `--phase-time 90s` changes. Games are kept in memory, and connections aren't encrypted.

## A night

Each night has five steps. The circle has five spots for each player, and its last spot is next to spot 1.

1. **Promise** an arc in public (`promise 24-4`), or keep the one you're offered. Then type `ready`. In the last 20 seconds, or the last half of a phase shorter than 40 seconds, a promise may only grow, and one that gives up a spot is refused.
2. **Draw** any of it in secret (`draw all`, `draw 24-1 3`). A spot takes one piece of chalk. You learn your ration only now, and it may fall short, so overlaps are insurance. You keep what you don't use. Nobody is told whether you've drawn.
3. **The spirit** gets in if any spot is bare. You're told a stretch of ten spots that has a gap in it.
4. **Examine** one spot together (`examine 4`), and learn how many layers it has. Each layer that's missing is one broken promise, but you aren't told whose.
5. **Vote** on whom to trust (`trust all but bob`). The least trusted sits out the next night, if most voters doubt them.

The loyal win when the circle has held on three nights, and the traitor wins when it's been breached on three. Then every drawing is shown, and each gap is traced to its broken promise. Until the next `start`, `history` gives that reveal, and which side won, to anyone in the room.

Drawing ends as soon as all who are waited for have drawn, and that can give something away. If it ends early, they all drew. If you know that everyone else has drawn, its ending tells you when the last one did, and its going on tells you that they haven't. If a hurried drawing goes on past its 30 seconds, someone who was cut off hasn't drawn.

## Talking

`say TEXT` talks to the room. No line of speech is longer than 80 bytes, counting the name. Longer speech comes as several lines together, each beginning with the speaker's name. It breaks at the last space that fits, or else between characters, and loses only the spaces at a break.

Use a terminal of at least 80 columns. A narrower one can still be fooled: it wraps the lines itself, so padded speech can pass for another player's, or for the news.

## Hurrying a slow player

In any phase, anyone may type `hurry`, whether or not they've moved, and even if they sit out. The room hears who typed it, and how many of the people now connected have typed it in this phase, as in "2 of 5". Bots don't count.

If that's at least half, slow players have 30 seconds more, and are warned with 20 to go. Then time is up, as if the phase had run out, so a hurried promising has its closing seconds sooner too. The phase still ends sooner if everyone moves.

A `hurry` can't be taken back, and a changed promise doesn't undo it. Each phase begins with none, and has its whole time. It's refused outside a game, once the phase has been hurried, and when 30 seconds or less are left.

A `hurry` doesn't cut short the minute of a player who was cut off and hasn't moved, even once they've rejoined. The phase goes on until they move or quit, their minute is up, or it reaches its own time limit.

During a game, `look` and `rejoin` say whether the phase has been hurried, and how many whole seconds are left, rounded down. That's until slow players' time is up, or 0 once it is. If you still have to move and your own minute runs later, it's until that minute ends, but never past the phase's limit. Nobody else's minute counts.

## Bots

Between games, anyone may type `bots N`, from 0 to 7, as long as the room then has eight apprentices at most. The bots are bot1 to bot7, and stay from game to game. A person who joins a full room takes the place of the highest-numbered one.

A bot is an apprentice like any other, and is as likely to be the traitor. It never speaks, nobody waits for it, and it doesn't keep a room open. All that it does in public goes by what the whole room has been told.

- **Promising.** A bot's usual arc is the one that it's offered and the next spot clockwise. A spot is open if it's in no person's promise and no bot's usual arc. Whenever a person's promise changes, each bot promises its usual arc, stretched at each end over up to three open spots in a row. So it gives spots back too, though never in the closing seconds.
- **Drawing.** A loyal bot draws as much of its promise as it can, the least overlapped spots first. A traitor bot leaves out one spot that it alone promised, at random, if there is one, and draws the rest in the same way.
- **Examining.** Bots pick no spot.
- **Voting.** Bots vote as voting ends, and count as voters. They go by points, which add up over a game. Each night, tonight included, an apprentice gets one for each of these:
  - Their promise had a spot in the announced stretch.
  - They promised the examined spot, and it had no chalk.
  - They sat out, and the circle held.
  - Their final promise lacked a spot of the arc that they were offered.

The suspect is whoever has the most points. A tie goes to the one whom the most people doubt in this vote, and then by one lot that the bots share. Each bot trusts everyone but the suspect. A bot that is the suspect trusts everyone, and so do they all if nobody has a point.

## Losing a connection

At the start of each game you're told a new key, and `rejoin attic KEY` takes back your seat for as long as the game goes on. If you're cut off, the game waits a minute for you as if you were connected, across phases, though each phase keeps its time limit. The others can't cut that minute short with `hurry`. Nobody waits for a player who types `quit`.

If the game ends while you're away, your `rejoin` is refused. As long as anyone has stayed in the room, you can `join` it again and type `history` to see how the game ended.

A game with nobody connected is kept, with its clock running, until the last such minute is up or the game ends. The server keeps 1,000 such games at most, and any further one closes at once.

## Known limits

- The reveal may say that a traitor bot ran out of chalk, when it skipped a spot on purpose and spent its last piece on a shared one.
- A player who rejoins isn't shown the spots that have been picked for examining so far.
- A cut-off player's minute carries into the room's next game, if they rejoin and it starts before the minute is up.
- A player who keeps dropping and rejoining gets a new minute each time, and so can hold a hurried phase to its limit.
- One player can hurry a table while the others are briefly cut off, since only those who are connected count.
- A stranger can fill the 1,000 kept games, and then any other game closes as soon as nobody is connected to it.
- With phases of between 20 and 21 seconds, the warning can be a second late.

## What's proved

`stet prove` proves the rules below for every input, of every call that doesn't panic. They're the rules of a game and of a room.

A *request* is any command but `join`, `rejoin`, `quit`, `help` and `rules`. The *board* is what the whole room knows of a game.

### The circle
- The spirit enters exactly when some spot has no chalk, including at the wrap. The stretch is ten spots, and has such a spot in it. The news says which happened, and gives the stretch's ends in order.
- An examination is of a spot that was picked most. It gives the number of apprentices who drew there, and the news gives that spot and that number.
- The reveal is made from the real traitor, and each night's chalk and drawings as they were when the spirit came. It assigns each gap to just those who promised it, or else to nobody.

### Moves and chalk
These hold for a bot's promise and chalk too.
- A move is accepted exactly when the rules allow it, and a refused one changes nothing.
- A promise, drawing or pick is recorded as the sender's.
- In the closing seconds, no request takes a spot out of anyone's promise.
- A drawing puts chalk on just the spots that were asked for, which for `draw all` is the whole promise. Nobody draws outside their promise, or more than they hold.
- No move changes how much chalk anyone holds, or another player's drawing. A drawing stands when its phase ends, and whoever made none draws as much of their promise as they can, apart from a traitor bot's one spot.
- Chalk comes only from a ration in the stated range, and what isn't drawn is kept.

### The game and the room
- A game has five to eight apprentices, and one of them is the traitor throughout.
- If most voters doubt someone, one of the least trusted sits out, and otherwise nobody does.
- The phases come in order. A game is over exactly when a side has three nights, and that side is the winner.
- Every line that speech is broken into begins with the speaker's own name, and is at most 80 bytes.
- `rejoin` takes a seat only with that seat's key. A new key is 128 random bits, and nothing else goes into it.

### The times that are set for a phase
- Every phase has a time limit, which no request can move. No request but `hurry` changes when slow players' time is up. The room asks for an alarm at each of those two times.
- A player who is cut off is given a minute. While it runs, a phase that needs their move isn't ended by another player's leaving, by an alarm before its time limit, or by any request but their own move. That holds even if the phase is hurried, or they've rejoined.
- `hurry` is accepted exactly when a phase has over 30 seconds left and hasn't been hurried. It's recorded as the sender's, and changes nothing in the game.
- If half of the people connected have then typed it, slow players' time is set to end 30 seconds later, and otherwise the clock stays as it was. It's never set past the phase's time limit.
- The time left runs until slow players' time is up, or to the end of a cut-off player's minute if that's counted and is later. It never reaches past the phase's limit.

### Bots
- `bots N` is accepted exactly when it's between games and they fit. A bot never keeps a person out, and gives up its place only when the room is full.
- When a person's promise changes, each bot promises its usual arc, stretched as the rule says. In the closing seconds, no bot's promise changes. Both depend on the board and the time alone.
- Whatever the people promise, a bot keeps the arc that it was offered, if that's at most half of the circle.
- A traitor bot leaves out a spot that it alone promised, if there is one, and draws as much of the rest as it can.
- As voting ends, the people's votes stand and every bot votes. They share one suspect, who has the most points and, among those, the most people's doubts. With no points, they trust everyone. The points come from the board alone.

### Secrets, until the game is over
- Within a phase, the reply or refusal to a player's request doesn't depend on another's role, chalk, drawing or key, or on whether another has drawn. That includes `history`, and the time left in `look`. Nor does what they're told of another's speech or public move.
- When someone draws, changes a drawing or has one refused, the others are told nothing while the phase goes on.
- As a phase begins, the news and each player's chart and prompt are made from the board and that player's own secrets alone.

## What's only tested

`stet test --scripts` tests the following, and none of it is proved.

### Lines and words
- A player's line is read as the right command, and can't have a line break in it. Each answer reaches the right connection.
- The room passes each move on to its game, and records a vote as the sender's.
- The rest of the words and charts are right, including the reveal's, and `history` during and after a game. A referee that shares no code with the game plays whole games, and checks what the players are told against its own record.
- Speech breaks where it should, and loses no words.

### The clock
- The alarms ring, and each phase really ends on time. A timekeeper that shares no code with the room checks when each phase ends, and the time left that each player is told, as players come, go and hurry.
- The room reads the clock as a request arrives, and neither `rejoin` nor `quit` moves a phase's times.
- Each phase begins a new count for `hurry`, and the room hears the right words about it.
- The time left counts a player's own minute just when they still have to move, and is rounded down.

### Connections
- Each `start` deals a new key to each person, and tells them alone.
- A lost connection is told apart from `quit`. The room stays open for the player's minute, and the wait then ends. At most 1,000 games are kept with nobody connected.
- Floods are slowed, and a player hears the room meanwhile. Players may act at the same time.
- The server exits with code 2 for a bad option, and with 1 if it can't listen.

### Lots and bots
- The traitor, the gap, a traitor bot's spot and a tie are chosen at random.
- The offered arcs split the circle evenly, so none is over half of it. Each night begins with the bots' usual arcs, and a latecomer draws the least overlapped spots first.
- Nobody waits for a bot, and no person can take its name. Bots keep no room open, and stay for the next game. The referee plays with any number of bots, and works out their promises and votes for itself.

### The rest of secrecy
These tests play a game twice with a secret changed, and compare all that the others are told, including refusals. Nothing checks how long a reply takes.
- The lots, rations and stretch give nothing more away.
- Nor does what's told on starting, leaving, being cut off, rejoining, being warned of the time and running out of it.
- A bot's drawing depends on no other's secret, and the bots' lot and timing give none away.

## What's checked as it runs

A connection can't take a second seat in a room. If that check or another guard fails, the change is dropped, and only that connection ends. If it fails as a room's time runs out, the other rooms carry on.

## The source

| In src/ | Holds |
|-|-|
| circle, chalk, tally | spots and arcs, hands of chalk, and the counting of votes |
| board, game | what everyone knows about a game, and its rules and secrets |
| bot | the bots' names, and how they promise, cheat and vote |
| room, room_requests, room_phases | who is in a room, how it answers their requests, and how it moves their game on |
| timer, seat_key | a phase's clock, and the key to a seat |
| narration, chart, speech, guide, refusal | what players are told |
| command, pace, talk | a line from a player, how fast lines are taken, and one connection |
| hall, main | the state that connections share, and the options |
| rules, bot_rules, room_rules | the terms in which the claims state the rules |
| secrecy | the proofs that a request leaks nothing |

A module's own tests are in the .tests file beside it. The others are in these places.

| Where | Holds |
|-|-|
| src/scenes/ | tests of the whole server on a simulated network and clock, with a file for each subject, one for the timekeeper and one for their helpers |
| src/referee.tests, src/dice.tests | the referee, and the loaded dice that let a test choose its lots |
| test/ | scripts that try the built server at full size, and built_server.stet, which starts it for them |
