# Reviews

## 2027-01-07, at 9cb9126

One bug, and it's small. All of this was seen on the built server, by the real clock.

### Bug: `hurry` can make a phase run up to a second past its time limit

**Input.** Ann, Bob, Cy, Di and Ed play, with three-minute phases. In promising, nobody is ready. Ed's connection drops at 140 s. Ann and Bob type `hurry` at 149.9 s, which makes 2 of 4. Bob types `promise 1-25` at 180.3 s. The delay differs from room to room, so run ten rooms that start 0.1 s apart.

**Right answer.** Time is up at 180 s, and Bob's promise is refused. The ticket and rule 14 of NOTES.md say that `hurry` never makes a phase longer, and rule 7 says that no phase outlasts its time limit.

**What it did.** "Time is up." came at 180.001 to 180.882 s, and in six of the ten rooms Bob's promise was accepted. In ten rooms that were the same but for the `hurry`, it came by 180.002 s, and the promise was refused in all. With `--phase-time 40s`, a drop at 5 s and three hurries at 9.9 s, it came as late as 40.815 s, and was on time if nobody was cut off.

### For the owner to decide

These follow README.md or NOTES.md, but could hurt a player.

1. **A player who is cut off as the game ends never learns who won.** Bob draws on the deciding night, and his connection drops. Ann draws, which ends the game. Bob's `rejoin`, well inside his minute, is refused as a wrong key. Ann can't show the reveal again either, since `history` says that no game is going on.
2. **One player can defeat `hurry`.** Three of five hurried at 5 s. Ed dropped his connection and rejoined at 30, 80 and 130 s, and the phase took all 180 s. This bears on the open question in NOTES.md.
3. **One player can hurry a table of five while the others are briefly cut off.** Three were away for 3 s, and Ann's `hurry` made 1 of 2. It stood when they came back, so promising ended at 60 s. They were told at 11 s that they had 20 s left, though they had 49.
4. **A player who rejoins isn't told that the phase was hurried, or how long is left.** Ed was cut off at 0 s, the phase was hurried at 32 s, and he rejoined at 55 s, after the warning. Neither `rejoin` nor `look` gave a hint, and time was up at 62 s.
5. **A hurried drawing shows whether a player who was cut off has drawn.** It ended at 32 s when Ed had drawn, and at 61 s when he hadn't. Whoever doesn't draw keeps their promise as well as they can, so that clears Ed of cheating that night, and narrows the search for the traitor.
6. **A stranger can take away the minute of everyone who plays alone.** One client started and dropped 1,000 games with bots in 0.6 s. Ann's game with bots then closed as soon as she was cut off, and her key was refused 0.2 s later.
7. **A stranger who knows a room's name can shut its friends out.** Eve joined Ann's room and typed `bots 3` and `start`, and Bob's `join` was refused.

### Tried, with no bug found

- Odd lines: capitals, CRLF, emoji, control characters, a line in two pieces or cut short, lines of 512, 513 and a million bytes, huge numbers, and arcs that wrap or go all the way round.
- Seven players each pasting 49 long lines at once, ten rejoins of one seat at once, ten minutes of silence in and out of a room, and a shutdown and restart during a game.
- Two minutes of random play in 100 rooms of one to eight people, with bots, hurries, quits and lost connections. Nothing panicked. In the 592 reveals that players were sent, nobody drew more than they held, the spirit entered just when there was a gap, and its stretch had one.

### What README.md called proved

- "It never makes a phase longer" is proved only of the time limit that's recorded, and not of when the phase really ends. See the bug.
- "No request but `hurry`" moves the clock isn't proved of `rejoin` or `quit`. In a scratch copy where `rejoin` restarts the phase's clock, all 166 claims were still proved.

## 2027-01-07, a second review, at bd9cac4

Two bugs, both seen on the built server. This review looked where the one above didn't. The code hasn't changed since, so that one's bug is still open.

### Bug: a player can put words in another's mouth, by padding `say` with spaces

**Input.** Ann, Bob and Cy are in a room, and Cy reads it in a terminal of the usual 80 columns. Bob types `say I drew all of mine`. Ann types `say hm`, 72 spaces and `<bob> fine, I left 12 bare`, all on one line.

**Right answer.** Cy can tell that Bob didn't say that. Rule 7 of NOTES.md says that nobody can speak as someone else, and a false confession can swing a vote.

**What it did.** It sent Ann's line with all its spaces, and Cy's screen showed this:

    <bob> I drew all of mine
    <ann> hm
    <bob> fine, I left 12 bare

The line that's sent does begin with `<ann>`, as is proved. The trick needs Ann to guess the width of Cy's terminal.

### Bug: a player who reads everything is dropped as too slow, if others paste while their own paste is slowed

**Input.** Five play. Ann pastes 70 lines of `say hello`. Half a second later, Bob, Cy and Di each paste 45 lines of `say` and 500 letters, all at once. Every client reads all that it's sent straight away.

**Right answer.** Ann's last lines are taken at ten a second, and she hears the others. NOTES.md slows a client that sends too fast, and drops only one that falls behind in reading.

**What it did.** In ten rooms of ten, Ann got "! You fell too far behind." and was cut off. In the last of them, the room heard only 54 of her 70 lines. When she pasted 50 lines, nobody was dropped in ten rooms. It takes over 64 KB from the others in one burst, so it should be rare, and she can rejoin.

### For the owner to decide

These follow README.md or NOTES.md, but could hurt or mislead a player.

1. **The reveal often excuses a traitor bot's sabotage.** The traitor bot2 promised 1-6, was alone on 2-5, and held 4 chalk. It skipped 4 on purpose and spent that piece on 1, which bot3 had too. The reveal said "bot2 left 4 6 bare, having run out of chalk", just as it does of a loyal player. On 607 of the 1,750 nights when a bot cheated, it was given that excuse though it held enough for every spot that it alone promised.
2. **A cut-off player's minute carries into the next game.** Ed dropped and rejoined in a game's last drawing, and the room started another at once. Three hurried its first phase, which took 60 s and not 30, though nobody had been cut off in that game.
3. **A player who rejoins can't see which spots have been picked.** Ann and Bob typed `examine 17` while Ed was away. Neither `rejoin`, `look` nor `history` gave him the spot, though picks are public and the most popular wins.
4. **More names make the news false.** `everybody`, `noone`, `anyone` and `someone` are accepted, and gave "everybody is ready." and "noone is ready." An earlier ticket reserved `everyone` and `nobody` for that reason.

### Tried, with no bug found

- A full server: 19,000 clients each asked for a game with seven bots. The 14,936 that fit played for two minutes, in 270 MB, and no 25 s phase ran over by more than 10 ms. The rest were told that it was full.
- 1,000 whole games of one person and four to seven bots. In all 3,828 nights, the reveal blamed just the right spots, and each bot drew as many spots as its rule says, its own first. A loyal person who kept their offer and trusted everyone won 65% of games with four bots, and 25 to 35% with more.
- 5,000 connections joining and quitting one room, which didn't slow another room or its clock. Eight players talking at full pace for five minutes, with memory under 4 MB.
- A client that stops reading, one that closes its sending half after a paste, `quit` followed at once by a reset, and a `rejoin` while the old connection floods the seat.
- Joined emoji, Persian, direction marks, tabs, backspaces, no-break spaces and a byte-order mark. A promise given up on each side of a hurried phase's closing seconds.
- `--phase-time` from 1 ms to 292 years, and values that it refuses. Only one trifle: at `20.1s`, the warning of "20s left" came with as little as 19.1.

A network that goes silent without closing the connection wasn't tried. The server's sockets do have keepalive on.
