# When a Place Opens

A command that finds the earliest lasting start for a new child at each nearby center of a daycare chain.
