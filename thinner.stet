// Thins the clues of a solved puzzle until it reaches a chosen difficulty.
