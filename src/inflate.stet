// Unpacks DEFLATE data (RFC 1951), only as far as it's asked to.

must not panic

import cursor/low_bits { Reader }

// The data is cut short, or breaks the format.
pub data Corrupt {}

pub type Inflater {
  pub readonly output: List<u8> = [],
  input: Reader,
  block: Block = :ended,
  is_last_block: Bool = false,
  // Those of the latest dynamic block.
  codes: Codes = Codes {},
}

// A stored block has the number of bytes that are left in it.
type Block = ended | stored(u16) | fixed | dynamic

type Piece = literal(u8) | repeat(Repeat) | end_of_block
data Repeat { length: u16, distance: u16 }

type CodeLength = u8 where it <= 15

// A Huffman code, as how many symbols have each length, and the symbols in the order of their
// codes. A lookup table would decode faster, but a file can ask for a new code every dozen bytes.
type Code { counts: [u16; 16] = [0; 16], symbols: [u16; 288] = [0; 288] }
type Codes { literals: Code = Code {}, distances: Code = Code {} }

const max_spare = 1 << 19
const longest_repeat = 258
const length_order: [u8; 19] = [16, 17, 18, 0, 8, 7, 9, 6, 10, 5, 11, 4, 12, 3, 13, 2, 14, 1, 15]

const fixed_codes = Codes {
  literals: Code.new(List.filled_by(288, fixed_length)),
  distances: Code.new(List.filled(32, CodeLength(5))),
}

table fixed_length(symbol: Int) -> CodeLength {
  144..=255 => 9
  256..=279 => 7
  else      => 8
}

pub fn Inflater.new(data: [u8]) -> Inflater { Inflater { input: low_bits.reader(data) } }

// Unpacks until the data ends or the output has `size` bytes, which a repeat may take it past.
pub fn Inflater.fill(edit self, size: Size) fails Corrupt {
  claim terminates

  var room = 0
  while @output.size < size and not @has_ended() {
    decreases (@input.remaining(), if @block is :ended { 0 } else { 1 })

    // The room doubles at first, but it never has much to spare, or passes what was asked for.
    if @output.size >= room {
      room = min(@output.size + min(@output.size + 4096, max_spare), size)
      @output.reserve_exact(room + longest_repeat - @output.size)
    }

    match @next_piece() {
      :literal(byte) => @output.push(byte)
      :repeat(repeat) => add_repeat(edit @output, repeat)
      :end_of_block => {}
    }
  }
}

// Returns how many bytes the DEFLATE data takes up. It reads on to the end, but unpacks no more.
pub fn Inflater.packed_size(edit self) -> Size fails Corrupt {
  claim terminates

  while not @has_ended() {
    decreases (@input.remaining(), if @block is :ended { 0 } else { 1 })

    _ = @next_piece()
  }

  @input.bytes_read().size
}

pub fn Inflater.has_ended(self) -> Bool { @is_last_block and @block is :ended }

inline fn add_repeat(edit output: List<u8>, repeat: Repeat) fails Corrupt {
  start = output.size - repeat.distance
  if not (0 <= start < output.size) { fail Corrupt {} }

  // A repeat may run on into its own bytes, so each copy doubles what the next can take.
  var at = output.size
  output.grow_by(repeat.length, 0)
  while at < output.size {
    count = min(at - start, output.size - at)
    output.copy_items(start, at, count)
    at += count
  }
}

inline fn Inflater.next_piece(edit self) -> Piece fails Corrupt {
  if @block is :ended { @start_block() }
  piece: Piece = match @block {
    :stored(left) if left > 0 => {
      @block = :stored(left - 1)
      :literal(u8(read_bits(edit @input, 8)))
    }
    :stored(_) | :ended => :end_of_block
    :fixed => fixed_codes.read_piece(edit @input)
    :dynamic => @codes.read_piece(edit @input)
  }

  if piece is :end_of_block { @block = :ended }
  piece
}

fn Inflater.start_block(edit self) fails Corrupt {
  claim if succeeds { @input.remaining() < old @input.remaining() }

  @is_last_block = read_bits(edit @input, 1) == 1
  match read_bits(edit @input, 2) {
    0 => {
      _ = @input.align()
      size = read_bits(edit @input, 16)
      if read_bits(edit @input, 16) != ~size { fail Corrupt {} }
      @block = :stored(size)
    }
    1 => @block = :fixed
    2 => {
      @codes = read_codes(edit @input)
      @block = :dynamic
    }
    else => fail Corrupt {}
  }
}

inline fn Codes.read_piece(self, edit input: Reader) -> Piece fails Corrupt {
  claim if succeeds { input.remaining() < old input.remaining() }

  symbol = @literals.read_symbol(edit input)
  length: u16 = match symbol {
    0..=255 => return :literal(u8(symbol))
    256 => return :end_of_block
    257..=264 => symbol - 254
    265..=284 => 3 + with_extra_bits(edit input, 4 + (symbol - 261) % 4, (symbol - 261) / 4)
    285 => longest_repeat
    else => fail Corrupt {}
  }

  range = @distances.read_symbol(edit input)
  distance: u16 = match range {
    0..=3 => 1 + range
    4..=29 => 1 + with_extra_bits(edit input, 2 + range % 2, range / 2 - 1)
    else => fail Corrupt {}
  }

  :repeat(Repeat { length, distance })
}

// A symbol gives a number's highest bits, and the rest follow it.
inline fn with_extra_bits(edit input: Reader, high: u16, count: u16) -> u16 fails Corrupt {
  require count <= 13, high <= 7

  (high << count) + read_bits(edit input, count)
}

// Reads a dynamic block's two codes, whose lengths are written in a third.
fn read_codes(edit input: Reader) -> Codes fails Corrupt {
  claim input.remaining() <= old input.remaining()

  literal_count = 257 + read_bits(edit input, 5)
  total = literal_count + 1 + read_bits(edit input, 5)

  var length_lengths = [CodeLength(0); 19]
  for symbol in length_order[..4 + read_bits(edit input, 4)] {
    length_lengths[symbol] = CodeLength(read_bits(edit input, 3))
  }

  length_code = Code.new(length_lengths)
  var lengths = [CodeLength(0); 286 + 30], at = 0
  if literal_count > 286 or total - literal_count > 30 or not length_code.is_usable() {
    fail Corrupt {}
  }

  while at < total {
    symbol = length_code.read_symbol(edit input)
    (length, count) = match symbol {
      0..=15 => (CodeLength(symbol), u16(1))
      16 => (lengths[..at].last() else fail Corrupt {}, 3 + read_bits(edit input, 2))
      17 => (CodeLength(0), 3 + read_bits(edit input, 3))
      else => (CodeLength(0), 11 + read_bits(edit input, 7))
    }

    if at + count > total { fail Corrupt {} }
    lengths[at..at + count].fill(length)
    at += count
  }

  literals = Code.new(lengths[..literal_count])
  distances = Code.new(lengths[literal_count..total])
  if lengths[256] == 0 or not literals.is_usable() or not distances.is_usable() { fail Corrupt {} }
  Codes { literals, distances }
}

// A symbol whose length is 0 has no code.
fn Code.new(lengths: [CodeLength]) -> Code {
  require lengths.size <= 288

  var code = Code {}
  for symbol, length in lengths {
    invariant code.counts[0] == 0
    invariant every n in 1..16 { code.counts[n] == count_between(lengths[..symbol], n, n + 1) }

    if length > 0 { code.counts[length] += 1 }
  }

  var next = [0; 16]
  for length in 1..16 {
    invariant every n in 0..length { next[n] == count_between(lengths, 1, n) }

    proof counts_add_up(lengths, length - 1)
    next[length] = next[length - 1] + code.counts[length - 1]
  }

  for symbol, length in lengths {
    invariant every n in 1..16 {
      next[n] == count_between(lengths, 1, n) + count_between(lengths[..symbol], n, n + 1)
    }

    if length == 0 { continue }
    proof has_a_place(lengths, symbol, length)
    code.symbols[next[length]] = u16(symbol)
    next[length] += 1
  }

  code
}

spec fn count_between(lengths: [CodeLength], low: Int, high: Int) -> Int {
  lengths.count(length => low <= length < high)
}

proof fn counts_add_up(lengths: [CodeLength], n: Int) {
  claim if n >= 1 {
    count_between(lengths, 1, n + 1)
      == count_between(lengths, 1, n) + count_between(lengths, n, n + 1)
  }
}

proof fn has_a_place(lengths: [CodeLength], symbol: Int, n: Int) {
  require 0 <= symbol < lengths.size, lengths[symbol] == n, n >= 1

  claim count_between(lengths, 1, n) + count_between(lengths[..symbol], n, n + 1) < lengths.size
}

// Any run of bits has to begin with just one symbol's code. As in zlib, the exceptions are a code
// with no symbols, and one whose only symbol takes one bit.
fn Code.is_usable(self) -> Bool {
  var unused = 1
  for length in 1..16 { unused = 2 * unused - @counts[length] }
  unused == 0 or unused == 1 << 15 or (unused == 1 << 14 and @counts[1] == 1)
}

// The codes of one length are consecutive numbers, and longer ones begin where those end.
inline fn Code.read_symbol(self, edit input: Reader) -> u16 fails Corrupt {
  claim input.remaining() <= old input.remaining()
  claim if succeeds { input.remaining() < old input.remaining() }

  bits = input.peek()
  var rank = 0, shorter = 0
  for length in 1..16 {
    rank = 2 * rank + Int((bits >> (length - 1)) & 1)
    if rank < @counts[length] {
      input.skip(length) catch _ { fail Corrupt {} }
      return @symbols.get(shorter + rank) else fail Corrupt {}
    }

    rank -= @counts[length]
    shorter += @counts[length]
  }

  fail Corrupt {}
}

inline fn read_bits(edit input: Reader, count: Int) -> u16 fails Corrupt {
  require 0 <= count <= 16

  u16(input.unsigned(count) catch _ { fail Corrupt {} })
}
