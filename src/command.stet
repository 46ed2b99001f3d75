// Reads the lines that players type.
import ./bot { Level }
import ./flight { Die, Throw }
import ./game { Move }
import ./grid { Spot }

const default_table = "fjord"
const max_name_size = 16
pub const name_rule = "a name is 1 to {max_name_size} letters or digits"
const spaces_and_tabs = ascii_set(" \t")

pub type Command =
  | tables
  | join(table_name: Text)
  | leave
  | bot(Level)
  | dismiss(bot_name: Text)
  | start
  | look
  | hint
  | move(Move)
  | preview(Throw)
  | compare(List<Throw>)
  | say(remark: Text)
  | rules
  | help
  | quit

// A line that isn't a command, with advice for whoever typed it.
pub data BadCommand { advice: Text }

pub fn parse(line: Str) -> Command {
  claim if succeeds and result is :say(remark) {
    not remark.is_empty() and remark.chars.all(char => 32 <= Int(char) < 127 or Int(char) >= 160)
  }

  // Nothing in a remark separates lines or paragraphs, or embeds, overrides or isolates a
  // direction.
  claim if succeeds and result is :say(remark) {
    remark.chars.all(
      char => not 0x2028 <= Int(char) <= 0x202e and not 0x2066 <= Int(char) <= 0x2069
    )
  }

  lowered = line.lower_ascii()
  match lowered.words().list() {
    ["tables"] => :tables
    ["join"] => :join(default_table)
    ["join", word] => :join(parse_name(word) else fail BadCommand { advice: "{name_rule}." })
    ["leave"] => :leave
    ["bot"] | ["bot", "easy"] => :bot(:easy)
    ["bot", "hard"] => :bot(:hard)
    ["bot", ..] => fail BadCommand { advice: "a computer giant is easy or hard, as in: bot hard" }
    ["dismiss", word] => :dismiss(word)
    ["dismiss", ..] => fail BadCommand { advice: "name one computer giant, as in: dismiss easy-1" }
    ["start"] => :start
    ["look"] => :look
    ["hint"] => :hint
    ["take", die] => :move(:draft(parse_die(die)))
    ["take", ..] => fail BadCommand { advice: "name one die by its number, as in: take 4" }
    ["preview", strength, angle, spin] =>
      :compare(grid.spots.map(spot => parse_throw(strength, angle, spin, spot)))
    ["preview", strength, angle, spin, spot] =>
      :preview(parse_throw(strength, angle, spin, parse_spot(spot)))
    ["throw", strength, angle, spin, spot] =>
      :move(:throw(parse_throw(strength, angle, spin, parse_spot(spot))))
    ["preview", ..] | ["throw", ..] => fail BadCommand {
      advice: "give the strength, angle, spin and spot, as in: preview 5 2 4 3",
    }
    ["say", ..] => :say(parse_remark(line.trim_start()["say".size..]))
    ["rules"] => :rules
    ["help"] => :help
    ["quit"] => :quit
    else => fail BadCommand { advice: "that isn't a command. Try: help" }
  }
}

fn parse_throw(strength: Str, angle: Str, spin: Str, spot: Spot) -> Throw {
  Throw { strength: parse_die(strength), angle: parse_die(angle), spin: parse_die(spin), spot }
}

fn parse_spot(word: Str) -> Spot {
  if word.parse_digits(10) is some(number) and Spot.of(number) is some(spot) { return spot }
  fail BadCommand { advice: "a spot is a number from 1 to 5." }
}

fn parse_die(word: Str) -> Die {
  if word.parse_digits(10) is some(number) and Die.of(number) is some(die) { return die }
  fail BadCommand { advice: "a die is a number from 1 to 6." }
}

// With a control character, a remark could hide its speaker's name, or pass for a line of its own.
fn parse_remark(text: Str) -> Text {
  remark = text.trim_chars(spaces_and_tabs)
  if remark.is_empty() {
    fail BadCommand { advice: "give something to say, as in: say hello" }
  }

  if remark.chars.any(is_control) {
    fail BadCommand { advice: "you can't say a tab or another control character. Try plain text." }
  }

  remark
}

// These include Unicode's line and paragraph separators, and its controls that turn text around.
fn is_control(char: Char) -> Bool {
  char is '\u{0}'..='\u{1f}' | '\u{7f}'..='\u{9f}' | '\u{2028}'..='\u{202e}'
    | '\u{2066}'..='\u{2069}'
}

// Other players see a name, so it can't hold anything that could pass for the server's own words.
// Nor can it have a hyphen, as a computer giant's does.
pub fn parse_name(word: Str) -> Text? {
  is_plain = word.bytes.all(byte => byte.is_letter() or byte.is_digit())
  if is_plain and 1 <= word.size <= max_name_size { word.lower_ascii() } else { none }
}
