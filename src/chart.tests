import ./circle { Arc }

test "a chart shows overlaps, unpromised spots and arcs that wrap" {
  var example = Board(["ann", "bob", "cy", "di", "ed"])
  example.tonight.promises = [
    Arc { first: 24, last: 4 },
    Arc { first: 4, last: 11 },
    none,
    Arc { first: 12, last: 18 },
    Arc { first: 20, last: 23 },
  ]
  example.tonight.outcome = :breached(Arc { first: 18, last: 2 })
  expect promises(example, example.tonight).lines() == [
    "                            1 11111 11112 22222",
    "  spot            12345 67890 12345 67890 12345",
    "  ann       24-4  ####. ..... ..... ..... ...##",
    "  bob       4-11  ...## ##### #.... ..... .....",
    "  di       12-18  ..... ..... .#### ###.. .....",
    "  ed       20-23  ..... ..... ..... ....# ###..",
    "  promised        11121 11111 11111 11101 11111",
    "  spirit    18-2  ~~                  ~~~ ~~~~~",
  ]
}
