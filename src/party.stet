// One table's players and game, with its limits on arrivals, talk and time. A party tells nobody
// anything: that's the hall's job.
import rate_limit { Bucket, BucketLimit }
import ./airtime { Airtime }
import ./bot { Level }
import ./game { Game, max_giants }
import ./refusal { Refusal }

// A game waits for each person in it, so only new arrivals can keep a table's news coming. This
// keeps that news too slow to fill a reader's outbox, as Airtime does for talk.
const arrival_limit = BucketLimit { n: 1, per: 1s, burst: 20 }

// A person, or a computer giant if it has a level. A computer giant has no outbox, and is known
// only at its own table. A player keeps their seat, and its allowance of talk, until they leave. A
// seat's number has no bearing on a game's shores or its order of play.
pub data Player { name: Text, seat: Int, level: Level? = none }

fn Player.is_person(self) -> Bool { @level is none }

// The players at one table, in the order that they sat down. While they have a game, they are its
// giants, along with any who made their last throw and then left.
pub type Party {
  pub readonly players: List<Player>,
  pub game: Game? = none,
  pub readonly turn_deadline: MonotonicTime? = none,
  arrivals: Bucket,
  airtime: Airtime,
}
  // Every table has a person at it.
  claim any player in @players { player.level is none }

  // No two players share a seat, so nobody talks on another's allowance.
  claim every seat: Int { @players.count(player => player.seat == seat) <= 1 }

pub fn Party.new(founder: Str) -> Party {
  now = Clock.monotonic()
  var arrivals = Bucket.full(arrival_limit, now)
  player = arrive(founder, none, [], edit arrivals)
  Party { players: [player], arrivals, airtime: Airtime(now) }
}

pub fn Party.names(self) -> List<Text> { @players.map(player => player.name) }

pub fn Party.people(self) -> List<Text> {
  @players.filter(player => player.is_person()).map(player => player.name)
}

pub fn Party.player(self, name: Str) -> read Player? {
  @players.first_where(player => player.name == name)
}

pub fn Party.add_player(edit self, name: Str, level: Level? = none) {
  claim identical(self, Party { ..old self, players: @players, arrivals: @arrivals })

  @players.push(arrive(name, level, @players, edit @arrivals))
}

// Everyone who sits down comes through here, to be counted and given the lowest seat that's free.
fn arrive(name: Str, level: Level?, seated: [Player], edit arrivals: Bucket) -> Player {
  if arrivals.try_take(arrival_limit, Clock.monotonic()) is :wait(_) { fail Refusal.table_is_busy }

  var seat = 0
  while seated.any(player => player.seat == seat) { seat += 1 }
  Player { name, seat, level }
}

pub fn Party.name_for_bot(self, level: Level) -> Text {
  var number = 1
  while @names().has("{level.name}-{number}") { number += 1 }
  "{level.name}-{number}"
}

pub fn Party.refusal_to_join(self) -> Refusal? {
  if @game is not none { return :table_is_playing }
  if @players.size < max_giants { return none }
  if @players.all(player => player.is_person()) { :table_is_full } else { none }
}

// People come first, so at a full table the computer giant that sat down last makes way for one.
pub fn Party.bot_to_displace(self) -> Text? {
  if @players.size < max_giants { return none }
  @players.last_where(player => not player.is_person())?.name
}

// Takes the player out of their seat and any game. If no person would be left, it returns false and
// changes nothing, since the table has to vanish.
pub fn Party.remove_player(edit self, name: Str) -> Bool {
  stayers = @players.filter(player => player.name != name)
  if not stayers.any(player => player.is_person()) { return false }

  @players = stayers
  if edit @game is some(current) { current.withdraw(name) }
  true
}

pub fn Party.count_talk(edit self, speaker: Str, line: Str) {
  if @people().size == 1 { return }  // There's nobody else to fall behind.
  seat = @player(speaker)?.seat else panic("a speaker has no seat")
  if not @airtime.spend(seat, line.size + "\n".size, Clock.monotonic()) {
    fail Refusal.too_much_talk
  }
}

pub spec fn Party.differs_only_in_talk(self, before: Party) -> Bool {
  identical(self, Party { ..before, airtime: @airtime })
}

pub spec fn Party.waits_for_bot(self) -> Bool {
  @game is some(current)
    and current.mover() is some(mover)
    and not any player in @players { player.name == mover.name and player.level is none }
}

// The name and level of the mover, if that's a computer giant.
pub fn Party.bot_to_move(self) -> (Text, Level)? {
  mover = try @game?.mover()
  player = @player(mover.name) else panic("a giant has no seat")
  (player.name, try player.level)
}

// Gives the mover a whole turn's time, or clears the game if it's over.
pub fn Party.begin_turn(edit self) {
  if @game?.phase == :over {
    @game = none
    @turn_deadline = none
  } else {
    @turn_deadline = Clock.monotonic() + @turn_limit()
  }
}

// The only person at a table keeps nobody waiting.
fn Party.turn_limit(self) -> Duration {
  if @people().size == 1 { 24h } else { 10m }
}

pub fn Party.is_overdue(self, now: MonotonicTime) -> Bool {
  @turn_deadline is some(due) and due <= now
}
