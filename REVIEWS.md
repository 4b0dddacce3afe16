# Reviews

## 2027-01-07, at 9cb9126

One bug, and it's small. All of this was seen on the built server, by the real clock.

### Bug: `hurry` can make a phase run up to a second past its time limit

**Input.** Ann, Bob, Cy, Di and Ed play, with three-minute phases. In promising, nobody is ready. Ed's connection drops at 140 s. Ann and Bob type `hurry` at 149.9 s, which makes 2 of 4. Bob types `promise 1-25` at 180.3 s. The delay differs from room to room, so run ten rooms that start 0.1 s apart.

**Right answer.** Time is up at 180 s, and Bob's promise is refused. The ticket and rule 14 of NOTES.md say that `hurry` never makes a phase longer, and rule 7 says that no phase outlasts its time limit.

**What it did.** "Time is up." came at 180.001 to 180.882 s, and in six of the ten rooms Bob's promise was accepted. In ten rooms that were the same but for the `hurry`, it came by 180.002 s, and the promise was refused in all. With `--phase-time 40s`, a drop at 5 s and three hurries at 9.9 s, it came as late as 40.815 s, and was on time if nobody was cut off.

### For the owner to decide

These follow README.md or NOTES.md, but could hurt a player.

1. **A player who is cut off as the game ends never learns who won.** Bob draws on the deciding night, and his connection drops. Ann draws, which ends the game. Bob's `rejoin`, well inside his minute, is refused as a wrong key. Ann can't show the reveal again either, since `history` says that no game is going on.
2. **One player can defeat `hurry`.** Three of five hurried at 5 s. Ed dropped his connection and rejoined at 30, 80 and 130 s, and the phase took all 180 s. This bears on the open question in NOTES.md.
3. **One player can hurry a table of five while the others are briefly cut off.** Three were away for 3 s, and Ann's `hurry` made 1 of 2. It stood when they came back, so promising ended at 60 s. They were told at 11 s that they had 20 s left, though they had 49.
4. **A player who rejoins isn't told that the phase was hurried, or how long is left.** Ed was cut off at 0 s, the phase was hurried at 32 s, and he rejoined at 55 s, after the warning. Neither `rejoin` nor `look` gave a hint, and time was up at 62 s.
5. **A hurried drawing shows whether a player who was cut off has drawn.** It ended at 32 s when Ed had drawn, and at 61 s when he hadn't. Whoever doesn't draw keeps their promise as well as they can, so that clears Ed of cheating that night, and narrows the search for the traitor.
6. **A stranger can take away the minute of everyone who plays alone.** One client started and dropped 1,000 games with bots in 0.6 s. Ann's game with bots then closed as soon as she was cut off, and her key was refused 0.2 s later.
7. **A stranger who knows a room's name can shut its friends out.** Eve joined Ann's room and typed `bots 3` and `start`, and Bob's `join` was refused.

### Tried, with no bug found

- Odd lines: capitals, CRLF, emoji, control characters, a line in two pieces or cut short, lines of 512, 513 and a million bytes, huge numbers, and arcs that wrap or go all the way round.
- Seven players each pasting 49 long lines at once, ten rejoins of one seat at once, ten minutes of silence in and out of a room, and a shutdown and restart during a game.
- Two minutes of random play in 100 rooms of one to eight people, with bots, hurries, quits and lost connections. Nothing panicked. In the 592 reveals that players were sent, nobody drew more than they held, the spirit entered just when there was a gap, and its stretch had one.

### What README.md called proved

- "It never makes a phase longer" is proved only of the time limit that's recorded, and not of when the phase really ends. See the bug.
- "No request but `hurry`" moves the clock isn't proved of `rejoin` or `quit`. In a scratch copy where `rejoin` restarts the phase's clock, all 166 claims were still proved.
