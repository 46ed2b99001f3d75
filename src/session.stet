// Handles one connection: asks for a name, and then reads commands and sends what's in the outbox.
import net
import shared_state
import tasks
import server/listener
import ./command
import ./game { IllegalMove }
import ./hall { SharedHall }
import ./outboxes
import ./refusal { Refusal }

const max_line_size = 256

pub const options: listener.Options = listener.Options {
  shutdown_timeout: 4s,
  limits: tasks.Limits { cpu: :per_slice(10s), memory: 4 << 20 },
  idle_timeout: 10m,  // for giving a name
  read_timeout: 10m,  // for finishing a line, since some clients send each key as it is typed
  files_per_connection: 0,
  memory_per_connection: 2 * outboxes.max_outbox_size,
}

// However a connection ends, its Guest is dropped, which frees the name and the seat.
unique type Guest { name: Text } cleanup exit_hall(name)

fn exit_hall(name: Str) {
  shared_state.change(SharedHall, (state, tx) => state.exit(edit tx, name))
}

// What ends a wait for a player's next line.
type Input =
  | line(List<u8>)
  | too_long  // The line that's arriving has gone over the limit, and none of it has been read.
  | goodbye   // The player has been sent their last message, so the connection has to end.

pub fn handle_connection(edit connection: listener.Connection) {
  guest = admit(edit connection) else return
  connection.idle_timeout = forever  // A player may wait a long time for the others.
  loop {
    match next_input(edit connection, guest.name) {
      :line(line) => obey(guest.name, line.utf8_lossy())
      :too_long => {
        if not discard_long_line(edit connection, guest.name) { return }
        refuse(guest.name, "that line is too long. Try a shorter one.")
      }
      :goodbye => return
    }
  }
}

// Sends the player all that they're told, while it waits for their next line.
fn next_input(edit connection: listener.Connection, name: Str) -> Input {
  loop {
    outbox = shared_state.change(SharedHall, (state, _) => state.outboxes.collect(name))
    connection.send(outbox.text)
    if outbox.is_last { return :goodbye }

    connection.mark_idle()
    line = read_line_unless_told(edit connection, name) catch :too_long { return :too_long }
    if take line is some(bytes) { return :line(bytes) }
  }
}

// Returns none if there's something to tell the player before a whole line has arrived.
fn read_line_unless_told(edit connection: listener.Connection, name: Str) -> List<u8>? {
  connection.read_line_or(
    max_line_size,
    outboxes.notify_for(name),
    () => shared_state.read(SharedHall, state => state.outboxes.has_output(name)),
  )
}

// Drops a long line piece by piece, until its tail is short enough to be read as a line, and throws
// that away too. `skip_line` would be simpler, but the player wouldn't hear their table meanwhile.
// Returns false if they're sent their goodbye before the line ends.
fn discard_long_line(edit connection: listener.Connection, name: Str) -> Bool {
  loop {
    // One byte is left, so that the listener still times the player as partway through a line.
    connection.skip(connection.buffered().find_or_end('\n') - 1)
    match next_input(edit connection, name) {
      :too_long => continue
      :line(_tail) => return true
      :goodbye => return false
    }
  }
}

// Asks until it gets a name that's free. A line that isn't a name at all ends the connection, since
// the client may be speaking some other protocol.
fn admit(edit connection: listener.Connection) -> Guest? {
  connection.send("Giants Skimming Millstones\nWhat is your name?\n")
  loop {
    connection.mark_idle()
    line = connection.read_line(max_line_size).utf8_lossy()
    name = command.parse_name(line.trim()) else {
      connection.send("Sorry, {command.name_rule}. Goodbye.\n")
      return none
    }

    if shared_state.change(SharedHall, (state, tx) => state.enter(edit tx, name)) {
      return Guest { name }
    }

    connection.send("Sorry, that name is taken. What is your name?\n")
  }
}

fn obey(name: Str, line: Str) {
  if line.is_blank() { return }
  order = command.parse(line) catch e { return refuse(name, e.advice) }
  shared_state.change(SharedHall, (state, tx) => state.obey(edit tx, name, order)) catch e {
    match e {
      Refusal(refusal) => refuse(name, refusal.reason)
      IllegalMove(move) => refuse(name, move.reason)
    }
  }
}

fn refuse(name: Str, reason: Str) {
  shared_state.change(
    SharedHall,
    (state, tx) => state.outboxes.tell(edit tx, name, "Sorry, {reason}"),
  )
}

// The listener calls this whenever a connection ends, unless handle_connection returned normally.
pub fn send_goodbye(socket: net.Conn, reason: listener.EndReason) {
  match reason {
    :full => _ = Net.write(socket, "Sorry, the server is full. Goodbye.\n")
    :too_long => _ = Net.write(socket, "Sorry, that line is too long. Goodbye.\n")
    :idle => _ = Net.write(socket, "You were silent for too long. Goodbye.\n")
    :draining => _ = Net.write(socket, "The server is shutting down. Goodbye.\n")
    :stopped(_) | :closed | :aborted => {}
  }
}
