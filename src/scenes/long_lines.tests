// Lines of more than 256 bytes, however they arrive.
import server/scenarios { wait, write_bytes }
import ../main { with_server }
import ./client { enter, expect_talk, long_line_refusal, receive, seat, send, start_game }

test "a line over the limit closes the connection before a name, and is only refused after one"
    with scenarios {
  with_server(seed: 1, () => {
    stranger = write_bytes("stranger", "{"x".repeat(300)}\n", 1s)
    expect stranger.bytes().ends_with("name?\nSorry, that line is too long. Goodbye.\n")
    expect stranger.is_closed()

    enter("ann")
    expect send("ann", "help".pad_end(256)).starts_with("Commands:\n")
    reply = write_bytes("ann", "{"help".pad_end(257)}\n", 1s)
    expect reply.bytes() == long_line_refusal and not reply.is_closed()
  })
}

test "a line that's too long is refused once, and its sender plays on" with scenarios {
  with_server(seed: 7, () => {
    _ = start_game(["ann", "bob"])
    for line in [
      "say {"巨".repeat(85)}",
      "say {"x".repeat(253)}",
      "take 5{" ".repeat(300)}",
      "{"x".repeat(5_000_000)} quit",
    ] {
      expect send("ann", line) == long_line_refusal
      expect receive("bob") == ""
    }

    longest = "x".repeat(252)
    expect_talk("ann", "say {longest}\r", "bob", "ann says: {longest}")
    expect send("ann", "take 5").starts_with("ann takes a 5.\n")
  })
}

test "a player hears their table while they type a line that's too long" with scenarios {
  with_server(seed: 7, () => {
    seat(["ann", "bob"])
    _ = write_bytes("ann", "x".repeat(300), 1s)
    expect_talk("bob", "say hello", "ann", "bob says: hello")
    expect send("ann", "leave\nsay hi") == "{long_line_refusal}ann says: hi\n"
    expect receive("bob") == "ann says: hi\n"
  })
}

type LineSize = Int where 9 <= it <= 1100

// A line that begins with `say` and ends with `quit`, so that it shows if either end is obeyed.
data TypedLine { size: LineSize, has_return: Bool, pauses: [u16; 2] }

// Sends the bytes with a pause at each of these places, in which bob talks and has to be heard.
fn type_slowly(name: Str, bytes: [u8], pauses: [Int]) -> Text {
  var sent = 0
  for pause in pauses.sorted() {
    expect write_bytes(name, bytes[sent..pause], 1s).bytes() == ""
    expect_talk("bob", "say well?", name, "bob says: well?")
    sent = pause
  }

  write_bytes(name, bytes[sent..], 1s).bytes().utf8_lossy()
}

test "however a line arrives, it's obeyed whole or refused whole, and costs nothing else" (
  lines: [TypedLine; 4],
) with scenarios {
  with_server(seed: 7, () => {
    opening = start_game(["ann", "bob"])
    for line in lines {
      remark = "{"a".pad_end(line.size - 8)}quit"
      typed = "say {remark}{if line.has_return { "\r\n" } else { "\n" }}"
      reply = type_slowly("ann", typed, line.pauses.map(pause => Int(pause) % typed.size))
      expect (reply, receive("bob"))
        == if line.size <= 256 {
          ("ann says: {remark}\n", "ann says: {remark}\n")
        } else {
          (long_line_refusal, "")
        }
    }

    expect opening.ends_with(send("ann", "look"))
  })
}

test "a line near the limit is judged by its size alone, wherever its ending is split"
    with scenarios {
  with_server(seed: 1, () => {
    seat(["ann", "bob"])
    for size in [255, 256, 257, 258, 511, 512, 513, 514] {
      for ending in ["\n", "\r\n"] {
        typed = "{"tables".pad_start(size)}{ending}"
        expect type_slowly("ann", typed, [size - 1, size, typed.size - 1])
          == if size <= 256 { "At fjord: ann, bob.\n" } else { long_line_refusal }
      }
    }
  })
}

test "a line that's too long neither buys time nor costs any" with scenarios {
  with_server(seed: 1, () => {
    _ = start_game(["ann", "bob"])
    wait(9m)
    expect send("ann", "x".repeat(300)) == long_line_refusal
    wait(50s)
    expect receive("ann") == ""
    wait(15s)
    expect receive("ann") == "ann has fallen asleep.\nann leaves the table.\n"
  })
}

test "only typing keeps a long line open, and hearing talk doesn't" with scenarios {
  with_server(seed: 1, () => {
    seat(["ann", "bob"])
    for _ in 0..3 {
      expect not write_bytes("ann", "x".repeat(300), 1s).is_closed()
      wait(9m)
      expect_talk("bob", "say well?", "ann", "bob says: well?")
    }

    wait(70s)
    expect receive("ann") == "You were silent for too long. Goodbye.\n"
  })
}
