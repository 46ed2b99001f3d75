// Plays whole five-giant games on the built server, at many tables at once, over real sockets.
// Then checks that a table is still served while a player at another asks for hints nonstop,
// and that neither a flood of the longest talk nor a huge line disconnects anybody.
// The program's path is in PROGRAM, and a free port is in PORT.
import exec
import net
import settings
import tasks

const table_count = 60
const seats = 5
const rounds = 5

type Player { socket: net.Conn, unread: Text = "" }

// Sends a command, or several with a line each.
fn Player.send(edit self, line: Str) { @socket.add("{line}\n".bytes) }

// Reads up to the next `marker`, and returns what came before it.
fn Player.wait_for(edit self, marker: Str) -> Text {
  loop {
    if @unread.cut_text(marker) is (before, some(after)) {
      heard = copy before
      @unread = copy after
      return heard
    }

    bytes = tasks.limit_waits(30s, () => @socket.next()) catch e {
      Log.line("waited for {marker} after {@unread.last_bytes(100)}")
      fail e
    }

    @unread.add((bytes else panic("the server hung up")).utf8_lossy())
  }
}

// Each is as long as a name can be.
fn name_for(table_number: Int, seat: Int) -> Text {
  "giant{(table_number * seats + seat).zero_pad(11)}"
}

fn add_player_to_each(edit tables: List<List<Player>>, port: net.Port) {
  for number, edit players in tables {
    var player = Player { socket: net.connect("127.0.0.1", port) }
    player.send(name_for(number, players.size))
    player.send("join table{number.zero_pad(11)}".pad_end(256))  // the longest line
    _ = player.wait_for("sits down")
    players.push(player)
  }
}

fn play_round(edit players: List<Player>, round: Int) {
  for pick in 0..3 * seats {
    edit player = players[(round + pick) % seats]
    prompt = player.wait_for("Your turn: take DIE\n")
    roll = prompt.cut_last(':').1 else panic("the prompt has no roll")
    player.send("take {roll.trim().first_bytes(1)}")
  }

  for turn in 0..seats {
    edit player = players[(round + turn) % seats]
    dice = player.wait_for(". Your turn: preview or throw").last_bytes(5)
    player.send("preview {dice} {turn + 1}\nthrow {dice} {turn + 1}")
    _ = player.wait_for("A preview of ")
    previewed = player.wait_for("That's")
    _ = player.wait_for(" throws ")
    if player.wait_for("That's") != previewed { panic("a throw differs from its preview") }
  }
}

// Follows the hints against four hard giants, up to the first pick of the last round. That hint is
// among the costliest, with an empty hand and a crowded sea.
fn play_to_last_round(name: Str, port: net.Port) -> Player {
  var player = Player { socket: net.connect("127.0.0.1", port) }
  player.send("{name}\njoin {name}\n{"bot hard\n".repeat(seats - 1)}start")
  for _ in 0..4 * (rounds - 1) {
    _ = player.wait_for("Your turn")
    player.send("hint")
    _ = player.wait_for("\n")
    player.send(player.wait_for(":"))
  }

  _ = player.wait_for("Round {rounds} of {rounds}")
  _ = player.wait_for("Your turn")
  player
}

// The bystander's 10 replies have to come before the end of the pest's 500 hints. That compares
// the two without a clock, so it means the same on a slow machine. The bystander doesn't wait for
// the pest's first hint: replies to lines sent together are held until they come to 64 KB, so the
// first may arrive with the last.
fn check_nonstop_hints(port: net.Port) {
  var pest = play_to_last_round("pest", port), bystander = play_to_last_round("bystander", port)
  pest.send("{"hint\n".repeat(500)}leave\njoin done")
  for _ in 0..10 {
    bystander.send("tables\nlook")
    if bystander.wait_for("Your turn").contains("At done: pest.") {
      panic("one player's hints held up another table")
    }
  }

  if pest.wait_for("At done: pest.").count(" with ") < 500 { panic("a hint went unanswered") }
}

// Four players each send 2,000 lines that triple in size as they're decoded, while the fifth reads
// nothing. All five then have to be seated still, and to have heard the same talk.
fn check_flood_of_talk(edit players: List<Player>) {
  line = concat(["say ", List.filled(252, u8(0xff)), "\n"])
  var heard = List.filled(seats, Text())
  for _ in 0..20 {
    for seat in 1..seats {
      for _ in 0..100 { players[seat].socket.add(line) }
      players[seat].send("take 1")
      heard[seat].add(players[seat].wait_for("Sorry, the game hasn't begun. Try: start\n"))
    }
  }

  players[0].send("start")
  for seat, edit player in players { heard[seat].add(player.wait_for(" starts the game.")) }
  talk = heard.map(text => text.lines().filter(part => part.contains(" says: ")).join("\n"))
  if talk[0].size < 20_000 { panic("too little of the talk was heard") }
  if talk.any(text => text != talk[0]) { panic("players at one table heard different talk") }
  if heard.any(text => text.contains("leaves the table")) { panic("talk disconnected a player") }
}

// The line has 100 MB, which is far more than a connection's memory could hold.
fn check_huge_line(edit players: List<Player>, table_number: Int) {
  letters = List.filled(1_000_000, u8('x'))
  for _ in 0..100 { players[0].socket.add(letters) }
  players[1].send("say well?")
  _ = players[0].wait_for(" says: well?\n")

  // The typist's own remark marks the end of the answer to the huge line.
  players[0].send(" quit\nsay done")
  answer = players[0].wait_for("{name_for(table_number, 0)} says: done\n")
  if answer != "Sorry, that line is too long. Try a shorter one.\n" {
    panic("a huge line wasn't just refused")
  }

  _ = players[1].wait_for(" says: done\n")
}

fn main() {
  program = Env.get("PROGRAM") else panic("PROGRAM isn't set")
  port = settings.port("PORT") else panic("PORT isn't set")
  command = exec.any_program(program, ["--listen", "127.0.0.1:{port}"])
  :started(server) = exec.start(command, exec.Start { output: :pipe, error: :inherit })
    else panic("the server didn't start")
  if Exec.stream(server, :output)?.next() is none { panic("the server didn't start") }

  var tables = List.filled_by(table_count, _ => List<Player>())
  for _ in 0..seats - 1 { add_player_to_each(edit tables, port) }
  tables[0][0].send("tables")
  _ = tables[0][0].wait_for("and 10 more\n")
  add_player_to_each(edit tables, port)

  tasks.each(edit tables, (_, players) => {
    players[0].send("start")
    for round in 0..rounds { play_round(edit players, round) }
    for edit player in players { _ = player.wait_for("The game is over") }
  })

  check_nonstop_hints(port)
  check_flood_of_talk(edit tables[0])
  check_huge_line(edit tables[1], table_number: 1)
  if exec.stop(server, :term, 10s) is not :exited(0) { panic("the server didn't stop cleanly") }
}
