// What each connected player has yet to be sent. Only a player's own task writes to their socket,
// so their messages stay in order, and a slow reader delays nobody else.
import shared_state { Table, Tx, Visitor }
import tasks

pub const max_outbox_size = 64 << 10  // A player who falls further behind is disconnected.
const output_added = tasks.Notify.new()

// If `is_last` is set, the connection ends once the text has been sent.
pub data Outbox { text: Text = "", is_last: Bool = false }

pub type Outboxes { by_name: Table<Text, Outbox> = Table() }

pub fn Outboxes.new() -> Outboxes { Outboxes {} }

pub fn Outboxes.visit(edit self, edit visitor: Visitor) { @by_name.visit(edit visitor) }

// Is woken whenever this player is told something.
pub fn notify_for(name: Str) -> tasks.Notify { output_added.derive_from_text(name) }

// Returns false if the name already has an outbox.
pub fn Outboxes.open(edit self, name: Str) -> Bool {
  if @by_name.has(name) { return false }
  @by_name.put(name, Outbox {})
  true
}

pub fn Outboxes.close(edit self, name: Str) { @by_name.remove(name) }

// Adds a message of one or more lines, and ends its last line.
pub fn Outboxes.tell(edit self, edit tx: Tx, name: Str, message: Str) {
  edit outbox = @by_name.at_to_edit(name)
  if outbox.is_last { return }
  outbox.is_last = outbox.text.size + message.size > max_outbox_size
  outbox.text.add(
    if outbox.is_last { "You fell too far behind. Goodbye.\n" } else { "{message}\n" }
  )
  tx.wake_all(notify_for(name))
}

pub fn Outboxes.say_goodbye(edit self, edit tx: Tx, name: Str) {
  @tell(edit tx, name, "Goodbye.")
  @by_name.at_to_edit(name).is_last = true
}

pub fn Outboxes.has_output(self, name: Str) -> Bool { @by_name.at(name).text != "" }

pub fn Outboxes.collect(edit self, name: Str) -> Outbox {
  replace(edit @by_name.at_to_edit(name), Outbox {})
}
