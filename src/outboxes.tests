test "an outbox that overflows ends with a goodbye, and the others carry on" {
  var outboxes = Outboxes(), tx = Tx.for_test()
  expect outboxes.open("ann") and outboxes.open("bob")
  line = "x".repeat(1023)
  for _ in 0..100 { outboxes.tell(edit tx, "ann", line) }
  outboxes.tell(edit tx, "bob", "hello")

  text = "{line}\n".repeat(64) + "You fell too far behind. Goodbye.\n"
  expect outboxes.collect("ann") == Outbox { text, is_last: true }
  expect outboxes.collect("bob") == Outbox { text: "hello\n" }
  expect not outboxes.has_output("bob")
}
