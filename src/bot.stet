// The apprentices that the server plays.

const max_count = 7

pub type BotCount = Int where 0 <= it <= max_count

pub fn names(count: BotCount) -> List<Text> { List.filled_by(count, index => "bot{index + 1}") }

pub fn is_name(word: Str) -> Bool { names(max_count).has(word) }
