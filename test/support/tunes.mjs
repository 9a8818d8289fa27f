// The tunes that several scripts open, spelled as waybills.

export const opening = "dusk-100-9-104-10-88-a-504-1-44"

// These two are the camels' part of a waybill, which follows the tempo.
export const onEveryCamel = bits => `-${bits}`.repeat(8)
export const fullLoad = onEveryCamel("3ff")

export const keys = ["a", "bb", "b", "c", "cs", "d", "eb", "e", "f", "fs", "g", "ab"]

// Its slab is camel 1's lowest.
export function oneSlab({ key = "d", tempo }) {
  return `dusk-${key === "d" ? "" : `${key}-`}${tempo}-1-0-0-0-0-0-0-0`
}
