// Reads the key from what a player is told as a game starts in that room.
pub fn key_in(heard: Str, room_name: Str) -> Text? {
  Text(try heard.cut_text("`rejoin {room_name} ").1?.cut('`').0)
}
