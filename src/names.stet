// Names for islands and ships. No two in a puzzle have the same initial, so a pupil can jot them
// down as single letters.
import random { Rng }

const island_words: List<Text> = [
  "Anchor Albatross Amber Auk",
  "Barnacle Bramble Beacon Biscuit",
  "Cockle Coral Cinder Crab",
  "Dolphin Drizzle Dune Dagger",
  "Eel Echo Ember Eider",
  "Fern Foghorn Flint Feather",
  "Gannet Gull Ginger Goat",
  "Heron Hermit Honey Herring",
  "Iguana Ink Iron Ivy",
]

const island_kinds: List<Text> = ["Rock", "Cay", "Isle", "Reef", "Holm", "Point", "Head", "Sands"]

const ship_words: List<Text> = [
  "Kestrel Kittiwake Kingfisher",
  "Lark Lantern Lucy",
  "Marigold Mermaid Magpie",
  "Nutmeg Nautilus Nightjar",
  "Osprey Otter Orion",
  "Petrel Pelican Pearl",
  "Rambler Rosalind Raven",
  "Swift Starling Seahorse",
  "Tern Thistle Tempest",
  "Wanderer Walrus Wren",
]

pub fn for_islands(edit rng: Rng, count: Size) -> List<Text> {
  words = one_for_each_initial(edit rng, island_words, count)
  words.map(word => "{word} {island_kinds[rng.below(island_kinds.size)]}")
}

pub fn for_ships(edit rng: Rng, count: Size) -> List<Text> {
  claim result.size == count

  one_for_each_initial(edit rng, ship_words, count)
}

fn one_for_each_initial(edit rng: Rng, groups: [Text], count: Size) -> List<Text> {
  require count <= groups.size

  var names = List<Text>()
  for group in rng.sample(groups, count) {
    words = group.words().list()
    names.push(words[rng.below(words.size)])
  }

  names
}

test "no two names share an initial" (seed: u32) {
  var rng = random.new(seed)
  all = for_islands(edit rng, 9) + for_ships(edit rng, 10)
  expect Set.of(all.map(name => name[0])).size == 19
}
