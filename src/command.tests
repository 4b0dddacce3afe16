expect parse("  ") is none
expect parse("JOIN Attic  Ann2") == :join("attic", "ann2")
expect parse("join attic") fails :bad_join
expect parse("join attic 2ann") fails :bad_name
expect parse("join attic <ann>") fails :bad_name
expect parse("join attic abcdefghijklm") fails :bad_name
expect parse(" Say  It wasn't me, Zoë ") == :in_room(:say("It wasn't me, Zoë"))
expect parse("say a\r<bob> b") fails :unprintable
expect parse([0xff]) fails :unprintable
expect parse("dance") fails :unknown_command

test "any bytes are either a command or refused" (bytes: List<u8>) {
  _ = parse(bytes) catch _ {}
}
