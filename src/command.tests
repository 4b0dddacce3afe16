expect parse("  ") is none
expect parse("JOIN Attic  Ann2") == :join("attic", "ann2")
expect parse("join attic") fails :bad_join
expect parse("join attic 2ann") fails :bad_name
expect parse("join attic <ann>") fails :bad_name
expect parse("join attic abcdefghijklm") fails :bad_name
expect parse(" Say  It wasn't me, Zoë ") == :in_room(:say("It wasn't me, Zoë"))
expect parse("say a\r<bob> b") fails :unprintable
expect parse([0xff]) fails :unprintable
expect parse("dance") fails :unknown_command
expect parse("join attic All") fails :reserved_name
expect parse("join attic {each("everyone", "Nobody", "you")}") fails :reserved_name
expect parse("join attic young") == :join("attic", "young")
expect parse("join everyone ann") == :join("everyone", "ann")
expect parse("join attic {each("bot1", "Bot3", "BOT7")}") fails :reserved_name
expect parse("join attic {each("bot", "bot0", "bot8", "bot01", "bot11", "bots")}") succeeds
expect parse("join bot1 ann") == :join("bot1", "ann")
expect parse("Bots 0") == :in_room(:bots(0))
expect parse("bots 7") == :in_room(:bots(7))
expect parse("bots {each("", "8", "-1", "two", "1 2", "18446744073709551615")}") fails :bad_bots
expect parse("Hurry") == :in_room(:hurry)
expect parse("hurry up") fails :unknown_command
expect parse("promise 24-3") == :in_room(:play(:promise(Arc { first: 24, last: 3 })))
expect parse(each("promise", "promise 3-", "promise -3", "promise 1-2-3")) fails :bad_promise

expect parse("draw 3-5 7")
  == :in_room(:play(:draw([Arc { first: 3, last: 5 }, Arc { first: 7, last: 7 }])))

expect parse(each("draw", "draw all 3", "draw 18446744073709551615")) fails :bad_draw
expect parse("examine 3-4") fails :bad_examine
expect parse("trust Ann, bob") == :in_room(:trust(["ann", "bob"]))
expect parse("trust all but cy") == :in_room(:trust_all_but(["cy"]))
expect parse("trust all but") fails :bad_trust

test "any bytes are either a command or refused" (bytes: List<u8>) {
  _ = parse(bytes) catch _ {}
}
