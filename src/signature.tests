fn at(start: u32, pattern: Str, hops: [Hop] = []) -> Check {
  Check { offset: Offset { start, hops }, pattern: copy pattern.bytes }
}

fn start_of(bytes: [u8]) -> Sample { Sample { bytes, is_whole: false } }
fn cut_short(bytes: [u8]) -> Sample { Sample { bytes, is_whole: false, is_at_limit: true } }
fn whole(bytes: [u8]) -> Sample { Sample { bytes, is_whole: true } }

test "a sample stops at the limit, and is only whole if the file has ended within it" {
  expect Sample.new("abc", 3, has_ended: false) == start_of("abc")
  expect Sample.new("abc", 3, has_ended: true) == whole("abc")
  expect Sample.new("abcd", 3, has_ended: each(false, true)) == cut_short("abc")
}

test "a fixed check waits for its bytes, unless the file has ended" {
  check = at(2, "cd")
  expect check.test(start_of("abc")) == :needs(4)
  expect check.test(whole("abc")) == :no
  expect check.test(start_of("abcd")) == :yes
  expect check.test(start_of("abxd")) == :no
}

test "each format reads its own width and byte order" {
  bytes: [u8; 5] = [9, 1, 2, 3, 4]
  expect Format.all.map(format => format.read(bytes, 1) else 0)
    == [1, 0x0201, 0x0102, 0x04030201, 0x01020304]
  for format in Format.all {
    expect format.read(bytes[..format.width], 0) is not none
    expect format.read(bytes[..format.width], 1) is none
  }
}

test "an offset in the file is followed, and may lead to another" {
  check = at(0, "X", [Hop { format: :le16, add: 1 }, Hop { format: :byte, add: 0 }])
  file: [u8; 7] = [3, 0, 0, 0, 6, 0, 'X']
  expect check.test(start_of(file[..1])) == :needs(2)
  expect check.test(start_of(file[..2])) == :needs(5)
  expect check.test(start_of(file[..5])) == :needs(7)
  expect check.test(start_of(file)) == :yes
  expect check.test(whole(file[..each(0..7)])) == :no
}

test "the largest offset doesn't wrap around" {
  check = at(0, "X", [Hop { format: :be32, add: 5 }])
  file: [u8; 5] = [255, 255, 255, 255, 'X']
  expect check.test(start_of(file)) == :needs(0x1_0000_0005)
  expect check.test(whole(file)) == :no
}

test "a search covers its range and no more" {
  check = Check { ..at(1, "ab"), slack: 2 }
  expect check.test(start_of(each(".ab..", "..ab.", "...ab"))) == :yes
  expect check.test(start_of(each("ab....", "....ab"))) == :no
  expect check.test(start_of(".ab")) == :needs(5)
  expect check.test(whole(".ab")) == :yes
}

test "an onward search waits for the end or the limit, and only the end can rule it out" {
  is_negated = each(false, true)
  (found, missing) = if is_negated { (Answer.no, Answer.yes) } else { (:yes, :no) }
  check = Check { ..at(1, "ab"), is_onward: true, is_negated }
  for bytes in [".ab", "......ab", "..ab...."] {
    expect check.test(start_of(bytes)) == :needs(Int.max_value())
    expect check.test(whole(bytes)) == found and check.test(cut_short(bytes)) == found
  }

  for bytes in ["", "ab", ".......a"] {
    expect check.test(whole(bytes)) == missing and check.test(cut_short(bytes)) is :needs(_)
  }
}

test "a negated check is met by other bytes, or by none" {
  check = Check { ..at(0, "ab"), is_negated: true }
  expect check.test(whole("ab")) == :no
  expect check.test(whole(each("ax", "a", ""))) == :yes
  expect check.test(start_of("a")) == :needs(2)
}

test "a signature needs every check, and fails as soon as any one does" {
  signature = Signature { weight: 1, checks: [at(3, "d"), at(0, "a")] }
  expect signature.test(start_of("")) == :needs(1)
  expect signature.test(start_of("x")) == :no
  expect signature.test(start_of("a")) == :needs(4)
  expect signature.test(start_of("abcx")) == :no
  expect signature.test(start_of("abcd")) == :yes
}
