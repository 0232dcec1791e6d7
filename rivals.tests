type Clue = Int where 0 <= it < 5

test "a rival survives until one of its clues is given" {
  var rivals = Rivals()
  rivals.remember([0, 1])
  rivals.remember([1, 2])
  expect rivals.survivors([false, false, false]) == [0, 1]
  expect rivals.survivors([true, false, false]) == [1]
  expect rivals.survivors([false, true, false]) == []
  expect rivals.count_defeated([0, 1], [0]) == 1
  expect rivals.count_defeated([0, 1], [0, 1, 2]) == 2
}

test "it agrees with a plain list" (found: List<List<Clue>>, given: [Bool; 5], copies: u8) {
  // The copies take the count past the end of a word.
  var rivals = Rivals(), model = List<List<Size>>()
  for _ in 0..=copies % 40 {
    for clues in found {
      model.push(clues.map(clue => Size(clue)))
      rivals.remember(model[model.size - 1])
    }
  }

  var expected = List<Size>()
  for rival, clues in model {
    if clues.all(clue => not given[clue]) { expected.push(rival) }
  }

  expect rivals.survivors(given) == expected
  expect rivals.are_all_defeated([1, 3]) == model.all(clues => clues.has(1) or clues.has(3))
  expect rivals.count_defeated(expected, [1, 3])
    == expected.count(rival => model[rival].has(1) or model[rival].has(3))
}
