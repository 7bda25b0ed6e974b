// Tests a signature against the part of a file that has arrived.

must not panic

// How a file stores an offset.
pub table Format | width: Size {
  byte           | 1
  le16           | 2
  be16           | 2
  le32           | 4
  be32           | 4
}

// Reads the number at the current position, and goes to that offset plus `add`.
pub data Hop { format: Format, add: u32 }

// A position in a file, which is reached from `start` by taking each hop in turn.
pub data Offset { start: u32, hops: List<Hop> = [] }

// Looks for `pattern` at an offset, or beginning up to `slack` bytes after it. If it `is_onward`,
// it looks from the offset to the end of the file instead.
pub data Check {
  offset: Offset,
  pattern: List<u8>,
  slack: u32 = 0,
  is_onward: Bool = false,
  is_negated: Bool = false,
}

// A file matches a signature if it meets all of the checks.
pub data Signature { weight: Int, checks: List<Check> }

// The start of a file, which `is_whole` if nothing comes after it. It `is_at_limit` if the file
// goes on, but no more of it will be looked at.
pub data Sample { bytes: [u8], is_whole: Bool, is_at_limit: Bool = false }

// `yes` and `no` are final, whatever arrives later. `needs` says how long the sample has to be
// before it's worth asking again.
pub type Answer = yes | no | needs(Int)

type Position = at(Size) | cut_off(Int)

// Cuts a sample from what has arrived of a file. Bytes past the limit are ignored even if they're
// here, or the size of a chunk could change the decision.
pub fn Sample.new(arrived: [u8], limit: u32, has_ended: Bool) -> Sample {
  is_at_limit = arrived.size > limit
  Sample { bytes: arrived.first_items(limit), is_whole: has_ended and not is_at_limit, is_at_limit }
}

// Whether a sample could have been taken from this file.
pub spec fn Sample.is_of(self, file: [u8]) -> Bool {
  @bytes.size <= file.size
    and file[..@bytes.size] == @bytes
    and if @is_whole { @bytes.size == file.size }
}

// Whether a later sample of the same file could be this one.
pub spec fn Sample.leads_to(self, longer: Sample) -> Bool {
  @is_of(longer.bytes) and if @is_whole or @is_at_limit { longer.is_whole }
}

// What it means for a whole file to match, with no thought for how it arrives.
pub spec fn Signature.matches(self, file: [u8]) -> Bool {
  every check in @checks { check.is_met_by(file) }
}

spec fn Check.is_met_by(self, file: [u8]) -> Bool { @is_found_in(file) != @is_negated }

spec fn Check.is_found_in(self, file: [u8]) -> Bool {
  start = target(@offset.start, @offset.hops, file) else return false
  end = if @is_onward { file.size } else { min(start + @slack + @pattern.size, file.size) }
  0 <= start <= file.size and file[start..end].contains(@pattern)
}

// A signature is open until the file has ended, or the sample settles all of its checks, or one
// that fails.
pub spec fn Signature.is_open(self, sample: Sample) -> Bool {
  not sample.is_whole
    and any check in @checks { not check.is_settled_by(sample) }
    and every check in @checks {
      if check.is_settled_by(sample) { check.is_met_by(sample.bytes) }
    }
}

// The sample has to have all that the check looks at. No start of a file has that for an onward
// search, which is settled at the limit if it has found its pattern by then.
spec fn Check.is_settled_by(self, sample: Sample) -> Bool {
  if @is_onward {
    sample.is_at_limit and @is_found_in(sample.bytes)
  } else {
    @is_within(sample.bytes)
  }
}

spec fn Check.is_within(self, bytes: [u8]) -> Bool {
  not @is_onward
    and target(@offset.start, @offset.hops, bytes) is some(start)
    and start + @slack + @pattern.size <= bytes.size
}

spec fn target(start: Int, hops: [Hop], file: [u8]) -> Int? {
  hop = hops.first() else return start
  if start < 0 or start + hop.format.width > file.size { return none }
  target(stored_at(hop.format, file, start) + hop.add, hops[1..], file)
}

spec fn stored_at(format: Format, file: [u8], at: Int) -> Int {
  (a, b, c, d) =
    (byte_at(file, at), byte_at(file, at + 1), byte_at(file, at + 2), byte_at(file, at + 3))
  match format {
    :byte => a
    :le16 => a + 0x100 * b
    :be16 => b + 0x100 * a
    :le32 => a + 0x100 * b + 0x1_0000 * c + 0x100_0000 * d
    :be32 => d + 0x100 * c + 0x1_0000 * b + 0x100_0000 * a
  }
}

spec fn byte_at(file: [u8], at: Int) -> Int { file.get(at) else 0 }

fn Format.read(self, bytes: [u8], at: Size) -> u32? {
  claim (result is not none) == (at + @width <= bytes.size)
  claim if result is some(number) { number == stored_at(self, bytes, at) }

  match self {
    :byte => u32(try bytes.get(at))
    :le16 => u32(try bytes.le16(at))
    :be16 => u32(try bytes.be16(at))
    :le32 => bytes.le32(at)
    :be32 => bytes.be32(at)
  }
}

// Follows the hops. If a stored number is cut off, the result says where that number ends.
fn Offset.locate(self, bytes: [u8]) -> Position {
  claim if result is :cut_off(end) { end > bytes.size and target(@start, @hops, bytes) is none }
  claim if result is :cut_off(end) {
    every file: [u8] {
      if Sample { bytes, is_whole: false }.is_of(file) and file.size < end {
        target(@start, @hops, file) is none
      }
    }
  }

  claim if result is :at(at) {
    every file: [u8] {
      if Sample { bytes, is_whole: false }.is_of(file) { target(@start, @hops, file) == some(at) }
    }
  }

  var at: Size = @start
  for index, hop in @hops {
    invariant every file: [u8] {
      if Sample { bytes, is_whole: false }.is_of(file) {
        target(@start, @hops, file) == target(at, @hops[index..], file)
      }
    }

    stored = hop.format.read(bytes, at) else return :cut_off(at + hop.format.width)
    at = Int(stored) + hop.add
  }

  :at(at)
}

fn Check.answer(self, is_found: Bool) -> Answer {
  if is_found != @is_negated { :yes } else { :no }
}

fn Check.test(self, sample: Sample) -> Answer {
  claim (result is :needs(_)) == not (sample.is_whole or @is_settled_by(sample))
  claim every longer: [u8] {
    if sample.is_of(longer) and result is :needs(size) and longer.size < size {
      not @is_within(longer)
    }
  }

  claim if result is :needs(size) { not sample.is_whole and size > sample.bytes.size }
  claim every file: [u8] {
    if sample.is_of(file) and result is :yes | :no { (result is :yes) == @is_met_by(file) }
  }

  bytes = sample.bytes
  match @offset.locate(bytes) {
    :cut_off(end) => if sample.is_whole { @answer(false) } else { :needs(end) }
    :at(start) if @is_onward => {
      // This searches only once no more is to come, however many chunks the file came in.
      is_last = sample.is_whole or sample.is_at_limit
      is_found = is_last and start <= bytes.size and bytes[start..].contains(@pattern)
      if is_found or sample.is_whole { @answer(is_found) } else { :needs(Int.max_value()) }
    }
    :at(start) => {
      // A range is searched only once it has all arrived, so that small chunks don't each repeat
      // the search.
      end = start + @slack + @pattern.size
      if end > bytes.size and not sample.is_whole { return :needs(end) }
      @answer(start <= bytes.size and bytes[start..min(end, bytes.size)].contains(@pattern))
    }
  }
}

// One failed check is enough for a `no`, even if the others can't be answered yet.
pub fn Signature.test(self, sample: Sample) -> Answer {
  claim (result is :needs(_)) == @is_open(sample)
  claim every longer: [u8] {
    if sample.is_of(longer) and result is :needs(size) and longer.size < size {
      @is_open(Sample { bytes: longer, is_whole: false })
    }
  }

  claim if result is :needs(size) { not sample.is_whole and size > sample.bytes.size }
  claim every file: [u8] {
    if sample.is_of(file) and result is :yes | :no { (result is :yes) == @matches(file) }
  }

  var answer = Answer.yes
  for index, check in @checks {
    invariant every longer: [u8] {
      every seen in @checks[..index] {
        if sample.is_of(longer) and not (answer is :needs(size) and longer.size >= size) {
          seen.is_met_by(longer) or not seen.is_within(longer)
        }
      }
    }

    invariant every longer: [u8] {
      if sample.is_of(longer) and answer is :needs(size) and longer.size < size {
        any seen in @checks { not seen.is_within(longer) }
      }
    }

    match check.test(sample) {
      :yes => {}
      :no => return :no
      :needs(size) => answer = :needs(if answer is :needs(other) { min(size, other) } else { size })
    }
  }

  answer
}

// What a sample has settled stays settled, and the same, in any longer sample of the file.
pub proof fn stays_settled(signature: Signature, sample: Sample, longer: Sample) {
  require sample.leads_to(longer)
  require not signature.is_open(sample)

  claim not signature.is_open(longer)
  claim signature.matches(longer.bytes) == signature.matches(sample.bytes)

  prove every check in signature.checks {
    if check.is_settled_by(sample) {
      (longer.is_whole or check.is_settled_by(longer))
        and check.is_met_by(longer.bytes) == check.is_met_by(sample.bytes)
    }
  } by {
    same_target(check.offset.start, check.offset.hops, sample.bytes, longer.bytes)
  }
}

proof fn same_target(start: Int, hops: [Hop], bytes: [u8], longer: [u8]) {
  require bytes.is_prefix_of(longer)

  claim if target(start, hops, bytes) is some(at) { target(start, hops, longer) == some(at) }
}

// Whether each check's bytes, or else the first offset that it reads, end within the limit.
pub spec fn Signature.fits_within(self, limit: Int) -> Bool {
  every check in @checks {
    match check.offset.hops.first() {
      some(hop) => check.offset.start + hop.format.width <= limit
      none => check.offset.start + check.slack + check.pattern.size <= limit
    }
  }
}

// Returns how much of a file the signature may read at offsets that don't come from the file.
pub fn Signature.fixed_reach(self) -> Int {
  claim every limit: u32 { (result <= limit) == @fits_within(limit) }

  var reach = 0
  for check in @checks {
    size: Int = match check.offset.hops.first() {
      some(hop) => hop.format.width
      none => check.pattern.size + check.slack
    }

    reach = max(reach, size + check.offset.start)
  }

  reach
}
