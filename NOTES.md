# Notes

## Open questions about the spec

- **What shape is the sea?** Five giants need five shores, so it is a hexagon of hexagonal cells, with six shores that are all alike. That also settles what a gap is, since no two cells meet only at a corner.
- **Does "angle" aim the stone?** It's read as the tilt of the stone, which sets how quickly the hops shrink. A giant aims by choosing a spot on their shore, and by spin.
- **Whose causeway is it?** Islands belong to nobody. Whoever sinks the stone that closes the gap scores, whichever two shores it joins.

## Rules that must always hold

1. Each hop of my stone is shorter than the one before, so my throw always ends.
2. My throw does exactly what its preview showed, for the same dice, spot and sea.
3. A causeway scores only when its islands join two shores without a gap. Then it does score, once.
4. Nobody moves out of turn, takes a die that isn't in the roll, or throws dice that they didn't draft.
5. A stone stays where it sank, and no island appears or vanishes in any other way.
6. A game starts with two to five giants, and no two ever share a shore.
7. A player who leaves, stalls or stops reading can't hold up my game for good.
