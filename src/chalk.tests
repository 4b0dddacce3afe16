fn hand_with(spots: [Int]) -> Hand { Hand { chalk: spots.size, drawn: copy spots } }

fn drawn(first: Int, last: Int) -> Hand { hand_with(circle.spots_of(25, [Arc { first, last }])) }

test "unused chalk is kept, and used chalk isn't" {
  var hand = Hand()
  hand.receive(3)
  expect not hand.draw([1, 2, 3, 4])
  expect hand.draw([1, 2])
  hand.begin_night()
  hand.receive(4)
  expect hand == Hand { chalk: 5 }
}

test "overlapping arcs add up" {
  hands = [drawn(24, 3), drawn(2, 5), drawn(3, 3)]
  expect [25, 1, 2, 3, 6].map(spot => layers(hands, spot)) == [1, 1, 2, 3, 0]
}

test "arcs that only touch close the circle" {
  expect find_entry(25, [drawn(1, 12), drawn(13, 25)]) is none
  expect find_entry(25, [drawn(20, 4), drawn(5, 19)]) is none
}

test "one bare spot lets the spirit in, and may be anywhere in the stretch" {
  gap = each(1, 2, 13, 24, 25)
  hands = [hand_with(circle.all_spots(25).filter(spot => spot != gap))]
  var starts = Set<Int>()
  for _ in 0..200 {
    stretch = find_entry(25, hands) else panic("the circle held")
    expect stretch.covers(gap)
    expect circle.spots_of(25, [stretch]).size == 10
    starts.add(stretch.first)
  }

  expect starts.size == 10
}

test "the spirit may enter by any of several gaps" {
  hands = [hand_with(circle.all_spots(40).filter(spot => spot != 5 and spot != 25))]
  stretches = List.filled_by(100, _ => find_entry(40, hands) else panic("the circle held"))
  expect stretches.any(stretch => stretch.covers(5))
    and stretches.any(stretch => stretch.covers(25))
}

test "the spirit enters a circle that nobody drew" { expect find_entry(25, []) is not none }
