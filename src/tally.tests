expect favorite_spots(5, [2, 5, none, 5]) == [5]
expect favorite_spots(5, [4, 1, none]) == [1, 4]
expect favorite_spots(3, [none, none]) == [1, 2, 3]

fn doubting(doubted: [Int]) -> Ballot? {
  Ballot { trusted: [0, 1, 2, 3].filter(seat => not doubted.has(seat)) }
}

expect least_trusted([doubting([3]), doubting([3]), doubting([3]), doubting([0])]) == [3]
expect least_trusted([doubting([3]), doubting([3]), doubting([]), doubting([])]) == []
expect least_trusted([doubting([3]), doubting([3]), doubting([]), none]) == [3]
expect least_trusted([doubting([2, 3]), doubting([2, 3]), doubting([3]), none]) == [3]
expect least_trusted([doubting([2, 3]), doubting([2, 3]), none, none]) == [2, 3]
expect least_trusted([none, none, none, none]) == []

test "a tie may go to any of those who tied" {
  expect Set.of(List.filled_by(100, _ => draw_lots([2, 5, 7]) else 0)) == Set.of([2, 5, 7])
}
