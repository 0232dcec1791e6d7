test "the replacement is the group that defeats the most surviving rivals" {
  var rivals = Rivals()
  rivals.remember([1, 2])
  rivals.remember([2, 3])
  rivals.remember([0, 1])
  spare = [1, 2, 3, 4].map(number => Group { number, clues: [number] })
  given = [true, false, false, false, false]
  expect choose_replacement(rivals, given, spare) == 1
  expect choose_replacement(rivals, given, spare[3..]) is none
  expect choose_replacement(rivals, given, []) is none
  expect choose_replacement(Rivals(), given, spare[3..]) == 0
}
