import ./loads

// Links that people have shared rely on this spelling.
expect write(loads.opening_tune()) == "dusk-100-9-104-10-88-a-504-1-44"
expect write_link(loads.opening_tune()) == "31-dusk-100-9-104-10-88-a-504-1-44"

test "each key but D has its word after the scale" {
  words = ["a-", "bb-", "b-", "c-", "cs-", "", "eb-", "e-", "f-", "fs-", "g-", "ab-"]
  expect Key.all.map(key => write(Tune { ..loads.opening_tune(), key }))
    == words.map(word => "dusk-{word}100-9-104-10-88-a-504-1-44")
}

test "any other word there is refused" {
  text = "dusk-{each("d", "h", "db", "G", "E♭", "", "120", "g-g")}-120-1-0-0-0-0-0-0-0"
  expect parse(text) is none and parse_link("{text.size}-{text}") is none
}

test "every tune reads back" (tune: Tune) { expect parse(write(tune)) == tune }

test "every tune opens from its link, and from one of the older form" (tune: Tune) {
  expect parse_link(write_link(tune)) == tune and parse_link(write(tune)) == tune
}

test "a damaged waybill is refused" {
  text = each(
    "",
    "dusk-100-0-0-0-0-0-0-0",
    "dusk-100-0-0-0-0-0-0-0-",
    "dusk-100-0-0-0-0-0-0-0-0-0",
    "dusk-a-100-0-0-0-0-0-0-0",
    "dusk-100-a-0-0-0-0-0-0-0-0",
    "a-dusk-100-0-0-0-0-0-0-0-0",
    "dawn-100-0-0-0-0-0-0-0-0",
    "dusk-0-0-0-0-0-0-0-0-0",
    "dusk-161-0-0-0-0-0-0-0-0",
    "dusk-100-800-0-0-0-0-0-0-0",
    "dusk-100-ffffffffffffffffff-0-0-0-0-0-0-0",
  )
  expect parse(text) is none and parse_link(text) is none
}
