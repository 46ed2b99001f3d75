// Reads the lines that players type.
import ./flight { Die }

const default_table = "fjord"
const max_name_size = 16
pub const name_rule = "a name is 1 to {max_name_size} letters or digits"

pub type Command = tables | join(table_name: Text) | leave | start | look | draft(Die) | help | quit

// A line that isn't a command, with advice for whoever typed it.
pub data BadCommand { advice: Text }

pub fn parse(line: Str) -> Command {
  lowered = line.lower_ascii()
  match lowered.words().list() {
    ["tables"] => :tables
    ["join"] => :join(default_table)
    ["join", word] => :join(parse_name(word) else fail BadCommand { advice: "{name_rule}." })
    ["leave"] => :leave
    ["start"] => :start
    ["look"] => :look
    ["take", die] => :draft(parse_die(die))
    ["take", ..] => fail BadCommand { advice: "name one die by its number, as in: take 4" }
    ["help"] => :help
    ["quit"] => :quit
    else => fail BadCommand { advice: "that isn't a command. Try: help" }
  }
}

fn parse_die(word: Str) -> Die {
  if word.parse_digits(10) is some(number) and Die.of(number) is some(die) { return die }
  fail BadCommand { advice: "a die is a number from 1 to 6." }
}

// Other players see a name, so it can't hold anything that could pass for the server's own words.
pub fn parse_name(word: Str) -> Text? {
  is_plain = word.bytes.all(byte => byte.is_letter() or byte.is_digit())
  if is_plain and 1 <= word.size <= max_name_size { word.lower_ascii() } else { none }
}
