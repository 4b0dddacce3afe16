// The fixed texts that teach the game.

pub const welcome: Str = """
  THE GAP IN THE CHALK
  Five to eight apprentices must close a circle, and one of them wants it to fail.
  Type `join ROOM NAME` to meet your friends in a room, or `help`.
  """

pub const help: Str = """
  join ROOM NAME    enter a room, or open a new one
  say TEXT          talk to the room
  look              show where things stand
  help, quit
  """
