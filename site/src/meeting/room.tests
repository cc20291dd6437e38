test "a place cites the sentence that last changed it" {
  var room = Room(2)
  room.apply(:present, 0, 1)
  room.apply(:left, 0, 2)
  room.apply(each(Change.absent, Change.all_present, Change.maybe_left), 0, 3)
  expect room.places == [Place { whereabouts: :outside, sentence: 2 }, Place {}]
}

test "a chair stays silent through the roll call, until relieved" {
  var room = Room(1)
  room.apply(:silent_chair, 0, 1)
  room.apply(:present, 0, 2)
  expect room.places[0].whereabouts == :chairing
  room.relieve_chair()
  expect room.places[0].whereabouts == :inside
}

test "a headcount may include the chair and those who weren't mentioned" {
  var room = Room(4)
  room.apply(:silent_chair, 0, 1)
  room.apply(:present, 1, 2)
  room.apply(:absent, 2, 3)
  expect [0, 1, 2, 3, 4].filter(count => room.allows_headcount(:present, count)) == [1, 2, 3]
  expect [0, 1, 2, 3, 4].filter(count => room.allows_headcount(:absent, count)) == [1, 2]
}
