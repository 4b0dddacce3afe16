expect spots_of(10, [Arc { first: 3, last: 5 }, Arc { first: 5, last: 6 }]) == [3, 4, 5, 6]
expect spots_of(10, [Arc { first: 9, last: 2 }]) == [1, 2, 9, 10]
expect spots_of(10, [Arc { first: 4, last: 4 }]) == [4]
expect spots_of(10, [Arc { first: 4, last: 3 }]) == all_spots(10)

expect arcs_of(10, [10, 1, 2, 5, 7, 8]).map(arc => "{arc}").join(" ") == "5 7-8 10-2"
expect arcs_of(10, all_spots(10)) == [Arc { first: 1, last: 10 }]
expect arcs_of(10, []) == []

expect arc_around(10, 1, 4, 2) == Arc { first: 9, last: 2 }
expect arc_around(10, 10, 4, 0) == Arc { first: 10, last: 3 }

test "joining spots into arcs loses and adds none" (is_chosen: [Bool; 8]) {
  spots = all_spots(8).filter(spot => is_chosen[spot - 1])
  expect spots_of(8, arcs_of(8, spots)) == spots
}
