// What the server tells players about its commands and the game.

pub const commands = """
  Commands:
    help    show this list
    quit    hang up
  """
