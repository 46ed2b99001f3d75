# Giants Skimming Millstones

A dice-drafting game for two to five players, served over TCP to any line-by-line client.
