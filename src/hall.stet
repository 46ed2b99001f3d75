// The state that all connections share. A change runs on a draft, so if it fails or panics, the
// hall stays as it was and nobody is told anything.
import shared_state { SharedState, Tx, Visitor }
import ./command { Command }
import ./help
import ./outboxes { Outboxes }

pub shared port SharedHall = SharedState<Hall>

pub type Hall { pub outboxes: Outboxes = Outboxes() }

fn Hall.visit_tables(edit self, edit visitor: Visitor) { @outboxes.visit(edit visitor) }

pub fn new() -> SharedState<Hall> { shared_state.new(Hall {}, Hall.visit_tables) }

// Returns false if the name is taken.
pub fn Hall.enter(edit self, edit tx: Tx, name: Str) -> Bool {
  if not @outboxes.open(name) { return false }
  @outboxes.tell(edit tx, name, "Welcome, {name}. Try: help")
  true
}

pub fn Hall.exit(edit self, name: Str) { @outboxes.close(name) }

pub fn Hall.obey(edit self, edit tx: Tx, name: Str, order: Command) {
  match order {
    :help => @outboxes.tell(edit tx, name, help.commands)
    :quit => @outboxes.say_goodbye(edit tx, name)
  }
}
