# thinner

A library for C programs that thins the clues of a solved puzzle until it reaches a chosen difficulty.
