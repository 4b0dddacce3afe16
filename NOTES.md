# Notes

## Open questions about the spec
None.

## Rules that must always hold
1. The spirit enters exactly when some spot has no chalk on it, including where the numbering wraps. The stretch that's then announced really has a gap in it.
2. An examination gives the true number of layers, and names nobody.
3. Nobody draws more chalk than they hold, or outside their promise.
4. A game has five to eight apprentices, and exactly one is the traitor.
5. Until the game is over, nobody is told another player's role, chalk or drawing, even by a refusal, by `history` or by the time left. While the circle is drawn, nothing that a player is told depends on whether another has drawn, except that the phase ends.
6. When the game is over, each night is shown as it was really drawn, with the chalk that each held. Each gap is traced to just those who promised that spot, or to nobody if nobody did.
7. Nobody can act or speak as someone else. Every line of speech begins with its speaker's name, and is at most 80 bytes.
8. No phase outlasts its time limit, so nobody can hold up a game by going silent or leaving. `hurry` never makes a phase longer, and until one brings the count to half of the people connected, the phase runs just as it would without any.
9. No spot loses a promise in the closing seconds of promising, which are the last 20, or the last half of a phase shorter than 40 seconds.
10. For a minute after a player is cut off, no phase ends early without their move, even if it's hurried or they've rejoined.
11. Nothing that a bot does in public, or when it does it, depends on anyone's role, chalk or drawing, even its own, beyond what the whole room has been told. Its drawing depends on no secret but its own role and chalk.
12. Every rule that holds for a person's promise, chalk and secrets holds for a bot's.

## Other rules

### A night
- Each night's offered arcs split the circle evenly, in a random order.
- A changed promise makes everyone type `ready` again, and doesn't extend the phase.
- Promising just the spots that you hold changes nothing, and only you are answered. It isn't a refusal. That goes for the arc that you were offered, and for the whole circle however it's written.
- A ration is an even share of the circle among those who draw, rounded up, with from one piece less to two more.
- Nobody may talk while the circle is drawn. Going over your own line makes one layer, and takes one piece.
- While the circle is drawn, `look` and `rejoin` say only whether you yourself still have to draw. The other phases say who has moved.
- With several gaps, the announced stretch is placed at random around one that's chosen at random.
- The examination and the vote follow every night but the deciding one, even if the circle held.
- Picks and votes are public as they're made. A voter always trusts themselves. "Most voters" is more than half of those who voted.
- Whoever sits out draws nothing, gets no ration and keeps the chalk that they had. They still talk, examine and vote.
- A move can be changed until its phase ends. Ties are settled by lot, and so is the spot if nobody picks one.

### The clock
- A phase ends when all who are waited for have moved, or its time is up. Those who haven't moved are warned once, 20 seconds before, if the phase is longer than that.
- A person who doesn't move keeps their promise, draws as much of it as they can (the least overlapped spots first), and doesn't vote. That goes for the traitor too.
- The count for `hurry` is taken only as someone types it, even for a second time, so leaving never hurries a phase. A player's `hurry` isn't counted while they're away, and counts again when they rejoin.
- In a hurried phase, the warning and the closing seconds go by the end of the 30 seconds, even if a cut-off player's minute keeps it going. The closing seconds then last until it ends, and are as long as `--phase-time` makes them, however soon it was hurried.
- Once a hurried phase's 30 seconds are up, it waits only for those whose minute is running, though anyone may still move. However it then ends, the room hears that time is up.
- If anyone's minute will outlast the 30 seconds, the room is told so as the phase is hurried, whether or not that player has moved.

### Rooms and seats
- Nobody can join a game that has begun. After a game, the room can start another.
- A `rejoin` closes the seat's old connection, and a wrong key closes the new one.
- Each `start` makes the earlier keys wrong. Until then, the last game's key still works for a player who has stayed in the room.
- Any end of a connection during a game but `quit` cuts its player off, including being dropped as too slow. Each time brings a new minute. The room hears that they're cut off, and isn't told when the minute is up.
- A player who quits or is cut off keeps their seat until the game ends. The reveal is told to those who are connected then, and the others lose their seats, even if their minute isn't up.
- A room closes when nobody is connected or waited for, even during a game. Its bots go with it, and so does its last reveal. A refused `start` keeps that reveal.

### Lines
- A name is 1 to 12 letters or digits, begins with a letter, and ignores case. A player can't be called all, but, none, everyone, nobody, you, spot, promised, drawn, spirit, or bot1 to bot7.
- A line is at most 512 bytes of UTF-8, with no control characters. A refusal begins with `!`, and speech with `<name>`.
- The 80 bytes of a line of speech don't count its newline, or the spaces at a break. A character is one code point, so a break inside a long word may part an accent from its letter.
- After a burst of 50 lines, a client's lines are taken at ten a second. However many lines a `say` makes, it counts as one. Each of a room's eight seats has the same pace, which counts `join` and `rejoin`, so a new connection brings no new burst.
- A client goes on hearing the room while its own lines are slowed, or while it's partway through a line of any length.
- A client is dropped if it falls 64 KB behind in reading, or is silent for ten minutes before it joins a room.

### Bots
- `bots N` tells the room who typed it and who is here, with the bots last, even if the number stays the same. While the room is short of five, each line that lists who is here gives the `bots N` that would make five.
- A bot that gave its place to a person doesn't come back when they leave.
- A bot has no key. It's always ready, which isn't announced, so a phase that needs no person's move passes at once.
- The bots' changes are told in the same line as the promise that caused them, before the spots that nobody has.
- A traitor bot picks its spot from its whole promise, and then draws as much of the rest as it can. So if it's short, the piece that it saved goes on another spot.
- The bots' votes are told just before the verdict, even if the clock ended the vote, and are in `history`. A bot that sits out still votes.
