import ./loads

// Links that people have shared rely on this spelling.
expect write(loads.opening_tune()) == "dusk-100-9-104-10-88-a-504-1-44"
expect write_link(loads.opening_tune()) == "31-dusk-100-9-104-10-88-a-504-1-44"

test "every tune reads back" (tune: Tune) { expect parse(write(tune)) == tune }

test "every tune opens from its link, and from one of the older form" (tune: Tune) {
  expect parse_link(write_link(tune)) == tune and parse_link(write(tune)) == tune
}

test "a damaged waybill is refused" {
  text = each(
    "",
    "dusk-100-0-0-0-0-0-0-0",
    "dusk-100-0-0-0-0-0-0-0-",
    "dusk-100-0-0-0-0-0-0-0-0-0",
    "dawn-100-0-0-0-0-0-0-0-0",
    "dusk-0-0-0-0-0-0-0-0-0",
    "dusk-161-0-0-0-0-0-0-0-0",
    "dusk-100-800-0-0-0-0-0-0-0",
    "dusk-100-ffffffffffffffffff-0-0-0-0-0-0-0",
  )
  expect parse(text) is none and parse_link(text) is none
}
