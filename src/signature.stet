// Tests a signature against the part of a file that has arrived.

// How a file stores an offset.
pub table Format | width: Size {
  byte           | 1
  le16           | 2
  be16           | 2
  le32           | 4
  be32           | 4
}

// Reads the number at the current position, and goes to that offset plus `add`.
pub data Hop { format: Format, add: u32 }

// A position in a file, which is reached from `start` by taking each hop in turn.
pub data Offset { start: u32, hops: List<Hop> = [] }

// Looks for `pattern` at an offset, or beginning up to `slack` bytes after it.
pub data Check { offset: Offset, pattern: List<u8>, slack: u32 = 0, is_negated: Bool = false }

// A file matches a signature if it meets all of the checks.
pub data Signature { weight: Int, checks: List<Check> }

// The start of a file, which `is_whole` if nothing comes after it.
pub data Sample { bytes: [u8], is_whole: Bool }

// `yes` and `no` are final, whatever arrives later. `needs` says how long the sample has to be
// before it's worth asking again.
pub type Answer = yes | no | needs(Int)

type Position = at(Size) | cut_off(Int)

fn Format.read(self, bytes: [u8], at: Size) -> u32? {
  match self {
    :byte => u32(try bytes.get(at))
    :le16 => u32(try bytes.le16(at))
    :be16 => u32(try bytes.be16(at))
    :le32 => bytes.le32(at)
    :be32 => bytes.be32(at)
  }
}

// Follows the hops. If a stored number is cut off, the result says where that number ends.
fn Offset.locate(self, bytes: [u8]) -> Position {
  var at: Size = @start
  for hop in @hops {
    stored = hop.format.read(bytes, at) else return :cut_off(at + hop.format.width)
    at = Int(stored) + hop.add
  }

  :at(at)
}

fn Check.answer(self, is_found: Bool) -> Answer {
  if is_found != @is_negated { :yes } else { :no }
}

fn Check.test(self, sample: Sample) -> Answer {
  bytes = sample.bytes
  match @offset.locate(bytes) {
    :cut_off(end) => if sample.is_whole { @answer(false) } else { :needs(end) }
    :at(start) => {
      // A range is searched only once it has all arrived, so that small chunks don't each repeat
      // the search.
      end = start + @slack + @pattern.size
      if end > bytes.size and not sample.is_whole { return :needs(end) }
      @answer(start <= bytes.size and bytes[start..min(end, bytes.size)].contains(@pattern))
    }
  }
}

// One failed check is enough for a `no`, even if the others can't be answered yet.
pub fn Signature.test(self, sample: Sample) -> Answer {
  var answer = Answer.yes
  for check in @checks {
    match check.test(sample) {
      :yes => {}
      :no => return :no
      :needs(size) => answer = :needs(if answer is :needs(other) { min(size, other) } else { size })
    }
  }

  answer
}
