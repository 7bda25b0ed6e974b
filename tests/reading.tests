// Writes out generated tables, and expects to read the same ones back.

import random
import ../src/catalog
import ./drawing { Scale, draw_table, write_table }

test "a table reads back as it was written" (seed: u64) {
  var rng = random.new(seed)

  // These include each byte that means something outside quotes.
  scale = Scale { numbers: each(10, 1 << 32), bytes: concat(["\"#.() \t\r\n\\aZ0", [0, 0xff]]) }
  types = draw_table(edit rng, scale)
  expect catalog.parse(write_table(edit rng, types)) == types
}
