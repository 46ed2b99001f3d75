test "an easy giant takes the lowest die, and every other move is a hint's first" (seed: u64) {
  var state = Game(["ann", "bob"], seed)
  while state.mover() is some(giant) {
    mover = copy giant
    (easy, hard) = (choose_move(:easy, state), choose_move(:hard, state))
    if state.phase is :drafting {
      (lowest, hinted) = (state.roll.sorted()[0], hint.picks(state.sea, mover, state.roll)[0].die)
      expect easy == :draft(lowest) and hard == :draft(hinted)
      state.draft(mover.name, if mover.name == "ann" { lowest } else { hinted })
    } else {
      hinted = hint.throws(state.sea, mover)[0].throw
      expect easy == :throw(hinted) and hard == :throw(hinted)
      _ = state.throw_stone(mover.name, hinted)
    }
  }
}
