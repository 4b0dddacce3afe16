// The fixed texts that teach the game.

pub const welcome: Str = """
  THE GAP IN THE CHALK
  Five to eight apprentices must close a circle, and one of them wants it to fail.
  Type `join ROOM NAME` to meet your friends in a room, or `rules` or `help`.
  """

pub const help: Str = """
  join ROOM NAME       enter a room, or open a new one
  rejoin ROOM KEY      take back your seat, with the key that you got when the game began
  say TEXT             talk to the room
  bots N               between games, set how many bots the room has, from 0 to 7
  start                begin a game, once five to eight are in the room
  promise FIRST-LAST   change your arc, as in `promise 3-8` or `promise 24-2`
  ready                agree to the promises as they stand
  draw ARC ...         draw in secret, as in `draw 3-5 7`, `draw all` or `draw none`
  examine SPOT         choose where to count the layers
  trust NAME ...       vote, or `trust all`, `trust all but NAME ...` or `trust none`
  hurry                ask to end this phase early, which takes half of the people here
  look                 show where things stand, and how long is left
  history              show each night so far, or between games, how the last one ended
  rules, help, quit
  """

pub const rules: Str = """
  The circle has five spots for each of you, numbered clockwise. The last is next to 1.
  If it holds on three nights, the loyal win. If the spirit gets in on three, the traitor wins.
  Each night:
  1. PROMISE an arc, in public. You begin with an even split. Arcs may overlap.
     In the last 20 seconds, or the last half of a phase under 40 seconds, an arc may only grow.
  2. DRAW any of your arc, in secret and in silence. A spot takes one piece of chalk.
     You learn your ration only now, and it may fall short. What you don't use, you keep.
  3. The SPIRIT gets in if any spot is bare. You're told ten spots, and a gap is among them.
  4. EXAMINE one spot together. You learn how many layers it has, but not whose they are.
  5. VOTE on whom to trust. The least trusted sits out a night, if most voters doubt them.
  You may change a move until the phase ends. Ties are settled by lot.
  If time runs out, your promise stands, you draw as much of it as you can, and you don't vote.
  If you're cut off, the game waits a minute for you to `rejoin`, but no phase is made longer.
  Anyone may type `hurry` while a phase has over 30 seconds left, and can't take it back. If that
  makes at least half of the people connected, slow players have 30 seconds more, and then time runs
  out. It doesn't cut short the minute of anyone who was cut off. Each phase begins a new count.
  BOTS fill empty seats, if you type `bots N` between games. One of them may be the traitor.
  Nobody waits for a bot. It never speaks, and picks no spot to examine.
  A bot's usual arc is the one that it's offered and the next spot. It stretches that over up to
  three spots at each end, while they're in no person's promise and no bot's usual arc.
  A loyal bot draws all that it can. A traitor bot leaves out one spot that it alone promised.
  Bots vote last, by points that add up over the game. Each night, you get a point for each of these:
  - Your promise had a spot among the ten where the spirit got in.
  - You promised the examined spot, and it had no chalk.
  - You sat out, and the circle held.
  - Your final promise lacked a spot of the arc that you were offered.
  Bots doubt just the one with the most points, or nobody if there are none. A tie goes to the one
  whom the most people doubt, and then by lot. No bot doubts itself.
  """
