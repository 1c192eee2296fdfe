test "it keeps each of the shortest sets once, moved down to 0" {
  var shortest = Shortest.within(3, 10)
  shortest.keep([0, 1, 11])
  shortest.keep([4, 4, 5])
  expect shortest.sets.is_empty() and shortest.limit == 10
  shortest.keep([0, 1, 10])
  shortest.keep([9, 2, 4])
  shortest.keep([0, 2, 7])
  shortest.keep([0, 3, 7])
  shortest.keep([0, 1, 8])
  expect shortest.limit == 7 and shortest.all_sets() == [[0, 2, 7], [0, 3, 7]]
}

fn crowded(count: Int) -> Shortest {
  var shortest = Shortest.within(3, 1000)
  for middle in 1..=count { shortest.keep([0, middle, 1000]) }
  shortest
}

test "with too many sets to keep, the plain meeting has to choose" {
  expect crowded(max_sets - 1).all_sets().size == max_sets - 1
  expect crowded(each(max_sets, 900)).all_sets() fails Unsuited {}
}

test "that's so if another worker had them, but not once there's a shorter set" {
  var shortest = Shortest.within(3, 1000)
  shortest.merge(crowded(900))
  expect (copy shortest).all_sets() fails Unsuited {}
  shortest.keep([0, 5, 999])
  expect shortest.all_sets() == [[0, 5, 999]]
}

// Returns how many words each worker had in the end, if it needs `wanted` of them.
fn room_for(wanted: Int, cap_words: Int) -> Int {
  var workspace = Workspace.new(8 * cap_words, 2)
  shortest = with_room(edit workspace, true, 10, 100, (edit words, team) => {
    room = (words.size - 10) / team
    if room < wanted { fail Crowded {} }
    Shortest.within(3, room)
  })

  shortest.limit
}

test "crowded workers get more room, and give up only when one of them would outgrow the cap" {
  expect room_for(100, 10_000) == 100 and room_for(101, 10_000) == 200
  expect room_for(700, 810) == 800
  expect room_for(each(700, 1 << 40), 809) fails Unsuited {}
}

test "patience runs out when collisions cost more than the plain meeting would" {
  var patience = Patience.new()
  patience.earn(10)
  patience.spend(first_patience + 10 * plain_cost)
  expect patience.spend(1) fails Unsuited {}
}
