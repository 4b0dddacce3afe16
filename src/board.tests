test "a night's first promises cover each spot once, and differ by one spot at most" {
  player_count = each(5..=8)
  sitting_out: Int? = each(none, 0, 4)
  night = Night.new(player_count, sitting_out)
  size = player_count * 5
  expect circle.all_spots(size).all(spot => night.promised_layers(spot) == 1)
  for seat in 0..player_count { expect night.is_sitting_out(seat) == (sitting_out == seat) }

  lengths = night.promises.filter_map(promise => circle.spots_of(size, [try promise]).size).sorted()
  expect lengths[lengths.size - 1] - lengths[0] <= 1
}
