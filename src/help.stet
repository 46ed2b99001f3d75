// What the server tells players about its commands and the game.

pub const commands = """
  Commands:
    tables              list the tables that have room
    join [TABLE]        sit at a table, which is made if it's new
    leave               leave your table
    help                show this list
    quit                hang up
  """
