// Puts a game into words for its players.
import ./chart { Chart }
import ./flight { Die, Hop }
import ./game { Game, Giant }

fn list_dice(dice: [Die]) -> Text { dice.map(die => "{die}").join(" ") }

fn draw_sea(state: Game, viewer: Str, hops: [Hop]) -> Text {
  giants = state.giants.map(giant => giant.shore)
  Chart { sea: state.sea, viewer: state.giant(viewer).shore, giants, hops }.draw()
}

// The sea, the giants in their order of play, and the prompt.
pub fn overview(state: Game, viewer: Str) -> Text {
  heading = "Round {state.round} of {state.last_round}"
  sea = draw_sea(state, viewer, [])
  "\n{heading}\n{sea}\n{chart.legend}\n{standings(state.giants)}\n{prompt(state, viewer)}"
}

fn standings(giants: [Giant]) -> Text {
  giants
    .map(giant => {
      who = "{giant.name} ({giant.shore.title})"
      dice = if giant.hand.is_empty() { "" } else { ", holding {list_dice(giant.hand)}" }
      "  {who}: {giant.score.with_noun("point", "points")}{dice}"
    })
    .join("\n")
}

// The prompt alone, or an overview if a round has just begun or the viewer is about to throw.
pub fn next_turn(state: Game, viewer: Str) -> Text {
  needs_overview = match state.phase {
    :drafting => state.giants.all(giant => giant.hand.is_empty())
    :throwing => state.mover()?.name == viewer
    :over => false
  }

  if needs_overview { overview(state, viewer) } else { prompt(state, viewer) }
}

// Says whose turn it is, or else who won.
fn prompt(state: Game, viewer: Str) -> Text {
  mover = state.mover() else return final_scores(state)
  roll = "The roll: {list_dice(state.roll)}."
  match (state.phase is :drafting, mover.name == viewer) {
    (true, true) => "{roll} Your turn: take DIE"
    (true, false) => "{roll} Waiting for {mover.name} to take a die."
    (false, true) =>
      "You hold {list_dice(mover.hand)}. Your turn: preview or throw STRENGTH ANGLE SPIN SPOT"
    (false, false) => "Waiting for {mover.name} to throw."
  }
}

fn final_scores(state: Game) -> Text {
  winners = state.winners().map(giant => giant.name)
  verdict = "{winners.join(" and ")} {if winners.size == 1 { "wins" } else { "share the win" }}"
  ranked = state.giants.sorted_by(giant => -giant.score)
  "\nThe game is over: {verdict}!\n{standings(ranked)}\nTo play again: start"
}
