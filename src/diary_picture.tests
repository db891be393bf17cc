import random
import ./names
import ./pages { Paper }

// Arial's characters, by their widths in thousandths of the type's size.
const arial: List<(Text, Int)> = [
  ("ijl", 222),
  (" .ftI", 278),
  ("r", 333),
  ("cksvxyzJ", 500),
  ("abdeghnopquL", 556),
  ("FT", 611),
  ("ABEKPS", 667),
  ("CDHNRw", 722),
  ("GO", 778),
  ("mM", 833),
  ("W", 944),
]

fn width_in_arial(line: Str, size: F64) -> F64 {
  widths = line.bytes.map(c => arial.first_where(row => row.0.has(c))?.1 else panic("not listed"))
  size * F64(widths.sum()) / 1000.0
}

test "an entry keeps all its words inside its row, however many ships it names" (seed: u32) {
  var rng = random.new(seed)
  island = names.for_islands(edit rng, 1)[0]
  ships = names.for_ships(edit rng, each(2..=6))
  others = ships[1..].join(" and ")
  for words in [
    "{ships[0]} drops it off at {island}. Just misses {others}.",
    "Waits in the barrel at {island}. Lets {others} go.",
  ] {
    Entry { lines, size } = Entry(words)
    expect lines.join(" ") == words
    expect lines.all(line => words_indent + width_in_arial(line, size) < row_width)
  }
}

// The search has made no diary with more than one such entry in a column.
test "the longest diary has room for three entries of two lines in each column" (seed: u32) {
  var rng = random.new(seed)
  var entries = List.filled(29, Entry("At sea aboard Wren."))
  for _ in 0..3 {
    for day in [rng.below(15), 15 + rng.below(14)] { entries[day] = Entry("word ".repeat(20)) }
  }

  area = pages.area_of(:diary, each(Paper.all), 0.0)
  boxes = row_boxes(entries, area)
  for day, box in boxes {
    expect box.height >= 1.15 * entries[day].size * F64(entries[day].lines.size)
    expect box.y == if day % 15 == 0 { 0.0 } else { boxes[day - 1].y + boxes[day - 1].height }
    expect box.y + box.height < area.height + 0.01
  }
}
