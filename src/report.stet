// Puts a game into words for its players.
import ./causeway { Causeway }
import ./chart { Chart }
import ./flight { Die, Hop, Throw }
import ./game { Game, Giant }
import ./hint
import ./outcome { Outcome }

fn count_points(points: Int) -> Text { points.with_noun("point", "points") }

fn list_dice(dice: [Die]) -> Text { dice.map(die => "{die}").join(" ") }

fn draw_sea(state: Game, viewer: Str, hops: [Hop]) -> Text {
  giants = state.giants.map(giant => giant.shore)
  Chart { sea: state.sea, viewer: state.giant(viewer).shore, giants, hops }.draw()
}

// The sea, the giants in their order of play, and the prompt.
pub fn overview(state: Game, viewer: Str) -> Text {
  heading = "Round {state.round} of {state.last_round}"
  sea = draw_sea(state, viewer, [])
  "\n{heading}\n{sea}\n{chart.legend}\n{standings(state.giants)}\n{prompt(state, viewer)}"
}

fn standings(giants: [Giant]) -> Text {
  giants
    .map(giant => {
      who = "{giant.name} ({giant.shore.title})"
      dice = if giant.hand.is_empty() { "" } else { ", holding {list_dice(giant.hand)}" }
      "  {who}: {count_points(giant.score)}{dice}"
    })
    .join("\n")
}

// The prompt alone, or an overview if a round has just begun or the viewer is about to throw.
pub fn next_turn(state: Game, viewer: Str) -> Text {
  needs_overview = match state.phase {
    :drafting => state.giants.all(giant => giant.hand.is_empty())
    :throwing => state.mover()?.name == viewer
    :over => false
  }

  if needs_overview { overview(state, viewer) } else { prompt(state, viewer) }
}

// Says whose turn it is, or else who won.
fn prompt(state: Game, viewer: Str) -> Text {
  mover = state.mover() else return final_scores(state)
  roll = "The roll: {list_dice(state.roll)}."
  held = if mover.hand.is_empty() { "" } else { "You hold {list_dice(mover.hand)}. " }
  match (state.phase is :drafting, mover.name == viewer) {
    (true, true) => "{roll} {held}Your turn: take DIE"
    (true, false) => "{roll} Waiting for {mover.name} to take a die."
    (false, true) => "{held}Your turn: preview or throw STRENGTH ANGLE SPIN SPOT"
    (false, false) => "Waiting for {mover.name} to throw."
  }
}

fn final_scores(state: Game) -> Text {
  winners = state.winners().map(giant => giant.name)
  verdict = "{winners.join(" and ")} {if winners.size == 1 { "wins" } else { "share the win" }}"
  ranked = state.giants.sorted_by(giant => -giant.score)
  "\nThe game is over: {verdict}!\n{standings(ranked)}\nTo play again: start"
}

pub fn describe_throw(throw: Throw) -> Text {
  "strength {throw.strength}, angle {throw.angle} and spin {throw.spin}, from spot {throw.spot}:"
}

pub fn preview(state: Game, viewer: Str, throw: Throw) -> Text {
  "\nA preview of {describe_throw(throw)}\n{plotted(state, viewer, state.preview(viewer, throw))}"
}

// A line for each throw, with its points and the cells where it comes down.
pub fn comparison(state: Game, viewer: Str, throws: [Throw]) -> Text {
  throws
    .map(throw => {
      previewed = state.preview(viewer, throw)
      path = previewed.hops.map(mark_hop).join(" ")
      "  spot {throw.spot}: {count_points(previewed.points()).pad_end(10)} {path}"
    })
    .join("\n")
}

fn mark_hop(hop: Hop) -> Text {
  match hop.surface {
    :water => chart.cell_name(hop.cell)
    :buoy => "{chart.cell_name(hop.cell)}*"
    :island(_) => "{chart.cell_name(hop.cell)}#"
    :land => "aground"
  }
}

// A line for each die that the mover could take, or for each order that they could throw theirs in.
pub fn hint_for_mover(state: Game) -> Text {
  mover = state.mover() else panic("a finished game has no hints")
  lines = if state.phase is :drafting {
    hint.picks(state.sea, mover, state.roll).map(suggest_pick)
  } else {
    hint.throws(state.sea, mover).map(suggest_throw)
  }

  lines.join("\n")
}

fn suggest_pick(pick: hint.Pick) -> Text {
  "  take {pick.die}: {count_points(pick.best.points)} with {as_typed(pick.best.throw)}"
}

fn suggest_throw(choice: hint.RatedThrow) -> Text {
  "  throw {as_typed(choice.throw)}: {count_points(choice.points)}"
}

fn as_typed(throw: Throw) -> Text { "{throw.strength} {throw.angle} {throw.spin} {throw.spot}" }

// A stone's path on the chart, and then each hop and causeway in words.
pub fn plotted(state: Game, viewer: Str, thrown: Outcome) -> Text {
  var lines: List<Text> = [draw_sea(state, viewer, thrown.hops)]
  for index, hop in thrown.hops {
    landing = describe_landing(hop, index == thrown.hops.size - 1)
    points = thrown.bell_points(index)
    lines.push(
      "  ({index + 1}) hops {hop.length} and {landing}{if points > 0 { ": +{points}" } else { "" }}"
    )
  }

  lines.append(thrown.causeways.map(describe_causeway))
  lines.push("That's {count_points(thrown.points())}.")
  lines.join("\n")
}

fn describe_landing(hop: Hop, is_last: Bool) -> Text {
  action = match hop.surface {
    :water => if is_last { "sinks at" } else { "skips at" }
    :buoy => if is_last { "rings the bell as it sinks at" } else { "rings the bell at" }
    :island(_) => if is_last { "piles onto the island at" } else { "glances off the island at" }
    :land => return "runs aground"
  }

  "{action} {chart.cell_name(hop.cell)}"
}

fn describe_causeway(found: Causeway) -> Text {
  route = found.route.map(chart.cell_name).join(" ")
  "  A causeway joins {found.from.title} to {found.to.title}, by {route}: +{found.points()}"
}
