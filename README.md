# The Gap in the Chalk

A hidden-traitor game for five to eight players, served over TCP to any line-by-line client. The apprentices must close a chalk circle before a mischievous spirit arrives, but one of them wants it to get in.

## Running it

    stet build
    tmp/main --listen 127.0.0.1:9000

Each player connects, as with `nc 127.0.0.1 9000`, and types `join attic ann` with their own name. Once five to eight are in the room, anyone types `start`. The server prompts for each move, and `rules` and `help` explain the rest.

To let other machines in, listen on `0.0.0.0:9000`. A phase lasts three minutes at most, which `--phase-time 90s` changes. Games are kept in memory, and connections aren't encrypted.

## A night

The circle has five spots for each player, and its last spot is next to spot 1.

1. **Promise** an arc in public (`promise 24-4`), or keep the one you're offered. Then type `ready`.
2. **Draw** any of it in secret (`draw all`, `draw 24-1 3`). A spot takes one piece of chalk. You learn your ration only now, and it may fall short, so overlaps are insurance. You keep what you don't use.
3. **The spirit** gets in if any spot is bare. You're told a stretch of ten spots that has a gap in it.
4. **Examine** one spot together (`examine 4`), and learn how many layers it has.
5. **Vote** on whom to trust (`trust all but bob`). The least trusted sits out the next night, if most voters doubt them.

```
                            1 11111 11112 22222
  spot            12345 67890 12345 67890 12345
  ann       24-4  ####. ..... ..... ..... ...##
  bob       4-11  ...## ##### #.... ..... .....
  di       12-18  ..... ..... .#### ###.. .....
  ed       19-23  ..... ..... ..... ...## ###..
  promised        11121 11111 11111 11111 11111
  spirit    18-2  ~~                  ~~~ ~~~~~
```

The loyal win when the circle has held on three nights, and the traitor wins when it's been breached on three. Then every drawing is shown, and each gap is traced to its broken promise.

## What's proved

These are proved of the game's state, for every call that returns:
- The spirit enters exactly when some spot has no chalk, and the stretch that's chosen has such a spot in it.
- An arc covers the spots clockwise from its first to its last, including across the wrap. An accepted drawing of arcs puts chalk on just those spots, all inside the promise.
- An examination gives the number of apprentices who drew on that spot.
- Nobody has drawn more chalk than they hold. No move changes anyone's supply or another player's drawing, and a refused move changes nothing.
- A game has five to eight apprentices, and one of them is the traitor.

## What's only tested

- Reading commands, and putting the game into words and charts.
- That nobody is told another's role, chalk or drawing before the end, so that an examination names nobody. The tests play a game twice with one secret changed, and compare all that the others are told.
- That a legal move is accepted, the dealing and carrying over of chalk, the results of votes, and who wins.
- Time limits, leaving, rejoining, floods, and players who act at the same time.

## The source

| In src/ | Holds |
|-|-|
| circle, chalk, tally | arcs, hands of chalk, and the counting of votes |
| board, game | what everyone knows about a game, and its rules and secrets |
| narration, chart, guide, refusal | what players are told |
| command, talk | a line from a player, and one connection |
| room, hall, main | a room and its clock, the state that connections share, and the options |
