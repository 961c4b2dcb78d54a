import ./catalog { BuildId }

fn vote(owner: Str, sequence: Str, stars: Stars, is_borrowed: Bool = false) -> Vote {
  Vote {
    owner,
    origin: BuildId { model: "aqua", build: 1 }.as_built(),
    same_parts: true,
    is_borrowed,
    sequence,
    stars,
  }
}

test "an owner's latest rating counts, in whatever order they're found" {
  (earlier, later) = (vote("ann", "1", each(1, 5)), vote("ann", "2", 3))
  expect one_each([earlier, later]) == [later] and one_each([later, earlier]) == [later]
}

test "a rating of the page's own model beats a later borrowed one" {
  (own, borrowed) = (vote("ann", "1", each(1, 5)), vote("ann", "2", 3, is_borrowed: true))
  expect one_each([own, borrowed]) == [own] and one_each([borrowed, own]) == [own]
}

test "a rating of the same parts beats a later one of other parts, even if it's borrowed" {
  same = vote("ann", "1", each(1, 5), is_borrowed: each(false, true))
  other = Vote { ..vote("ann", "2", 3), same_parts: false }
  expect one_each([same, other]) == [same] and one_each([other, same]) == [same]
}

test "votes are added up" {
  votes = [vote("ann", "1", 5), vote("bo", "2", 5), vote("cy", "3", 1)]
  expect one_each(votes).size == 3
  expect histogram(votes) == [1, 0, 0, 0, 2]
  expect average(votes) == some(Average.units(367))
}

test "an average that's halfway goes to the even hundredth" {
  (twos, hundredths) = each((1, 112), (3, 138))
  votes = List.filled_by(8, at => vote("owner {at}", "1", if at < twos { 2 } else { 1 }))
  expect average(votes) == some(Average.units(hundredths))
}

test "no votes have no average" {
  expect histogram([]) == [0, 0, 0, 0, 0] and average([]) is none
}
