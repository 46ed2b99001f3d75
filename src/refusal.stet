// Why the hall turns a command down. game.IllegalMove has the reasons that a game does.

pub table Refusal  | reason: Str {
  already_seated   | "you're already at a table. Try: leave"
  not_seated       | "you aren't at a table. Try: join"
  table_is_full    | "that table is full. Try: join TABLE, with another name"
  table_is_playing | "that table has begun its game. Try: join TABLE, with another name"
  table_is_busy    | "too many have just come and gone at that table. Try again in a second."
  too_much_talk    | "that's more talk than your table can follow. Try again in a few seconds."
  game_in_progress | "the game has already begun."
  seats_are_fixed  | "computer giants come and go between games. Try again after this one."
  no_seat_for_bot  | "your table is full. Try: start"
  no_such_bot      | "you can only dismiss a computer giant at your table, as in: dismiss easy-1"
  too_few_players  | "a game needs at least two giants."
  no_game          | "the game hasn't begun. Try: start"
}
