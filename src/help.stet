// What the server tells players about its commands and the game.

pub const commands = """
  Commands:
    tables              list the tables that have room
    join [TABLE]        sit at a table, which is made if it's new
    start               begin a game, once two to five are at your table
    look                show the sea, the scores and whose turn it is
    take DIE            draft a die that shows this number
    leave               leave your table
    help                show this list
    quit                hang up
  """
