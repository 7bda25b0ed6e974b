import random
import ./helpers { deflate, hex }

fn unpack(data: [u8], size: Size = 1 << 30) -> List<u8> {
  var inflater = Inflater.new(data)
  inflater.fill(size)
  inflater.output
}

// A dynamic block whose only symbols are these, with their lengths, and whose data is these bits.
// Symbol 258 stands for a distance of 1.
fn dynamic_block(lengths: [(Int, Int)], data: Str) -> List<u8> {
  var bits = low_bits.Writer.new()
  for (value, width) in [(1, 1), (2, 2), (1, 5), (0, 5), (15, 4)] { bits.put(value, width) }
  for symbol in length_order {
    bits.put(if symbol < 4 { 2 } else { 0 }, 3)
  }

  by_symbol = Map.of_pairs(lengths)
  for symbol in 0..259 {
    length = by_symbol.get(symbol) else 0
    bits.put(length >> 1, 1)
    bits.put(length, 1)
  }

  for digit in data.replace(" ", "").bytes { bits.put(digit - '0', 1) }
  bits.finish()
}

test "each kind of block is unpacked" {
  expect unpack(hex("010300fcff616263")) == "abc"
  expect unpack(hex("4b4c4a0600")) == "abc"
  expect unpack(hex("0300")) == ""
  expect unpack(hex("000100feff78" + "000000ffff" + "4b4c4a0600")) == "xabc"
  expect unpack(dynamic_block([(97, 1), (256, 1)], "0 0 1")) == "aa"
  expect unpack(dynamic_block([(97, 1), (256, 2), (257, 2), (258, 1)], "0 11 0 10")) == "aaaa"
}

test "data that breaks the format is corrupt" {
  expect unpack(hex("07")) fails Corrupt {}                // There's no fourth kind of block.
  expect unpack(hex("010300fcfe616263")) fails Corrupt {}  // The size's two copies disagree.
  expect unpack(hex("000100feff78")) fails Corrupt {}      // There's no last block.
  expect unpack(hex("030200")) fails Corrupt {}            // There's nothing to repeat.
  expect unpack(hex("4b1c0300")) fails Corrupt {}          // Length 286 is reserved.
  expect unpack(hex("4b043e00")) fails Corrupt {}          // So is distance 30.
}

test "a code with too many symbols, too few or no end is corrupt" {
  expect unpack(dynamic_block([(97, 1), (256, 1), (257, 1)], "0 1")) fails Corrupt {}
  expect unpack(dynamic_block([(97, 1), (256, 2)], "0 10")) fails Corrupt {}
  expect unpack(dynamic_block([(97, 1), (98, 1)], "0 1"), 1) fails Corrupt {}
}

test "what's past the size that was asked for isn't read" {
  expect unpack(hex("010300fcff6162"), 2) == "ab"
  expect unpack(hex("000100feff7807"), 1) == "x"
  expect unpack(deflate(List.filled(1 << 20, u8(0))), 1000).size < 1000 + longest_repeat
}

test "what another program packed is unpacked in any steps, unless it's cut short" (seed: u64) {
  var rng = random.new(seed), file = rng.bytes(1)
  for _ in 0..rng.below(1 << rng.below(10)) {
    spread = 1 << rng.below(9)
    file.append(List.filled_by(rng.below(200), _ => u8(rng.below(spread))))
    file.append(copy file[rng.below(file.size)..].first_items(rng.below(300)))
  }

  data = deflate(file)
  var inflater = Inflater.new(data)
  inflater.fill(rng.below(file.size))
  inflater.fill(file.size + 1)
  expect inflater.output == file

  longer = data + rng.bytes(9)
  var partial = Inflater.new(longer)
  partial.fill(rng.below(file.size))
  expect partial.packed_size() == data.size
  expect unpack(data[..rng.below(data.size)]) fails Corrupt {}
}
