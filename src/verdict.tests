import ./helpers { small_policy }

fn action_on(name: Str, bytes: [u8], is_whole: Bool = true) -> Action {
  policy = small_policy()
  judge(policy, Name.new(name, policy.types), Sample { bytes, is_whole }, Contents {}).action
}

test "a type's rule applies whatever the file is called" {
  expect action_on(each("a", "a.pic", "a.song", "a.other"), "P") == :allow
  expect action_on(each("a", "a.pic", "a.script"), "$") == :ask
  expect action_on(each("a", "a.pic", "a.script", "a.run"), "M.\u{3}X") == :block
}

test "the strictest rule applies, even to the lightest match" {
  expect action_on("a", "PS") == :allow
  expect action_on("a", "PS$") == :ask
  expect action_on("a", "PM\u{4}$X") == :block
}

test "an unknown type waits, even with an allowed name" {
  expect action_on(each("a", "a.pic"), each("", "????")) == :ask
}

test "a name can make the decision stricter" {
  expect action_on("a.script", "P") == :ask
  expect action_on("a.run", each("P", "?", "$")) == :block
}

test "a type that can't be ruled out counts against a file, and never for it" {
  expect action_on("a", "PM~.....", is_whole: false) == :block
  expect action_on("a", "PM~.....") == :allow
  expect action_on("a", "?", is_whole: false) == :block
  expect action_on("a", "??", is_whole: false) == :ask
}

test "the likeliest type is the one with the heaviest matching signature" {
  policy = small_policy()
  (file, expected) = each(("PS", "a picture"), ("PSong", "a song"), ("PM\u{3}X", "a picture"))
  verdict =
    judge(policy, Name.new("a", policy.types), Sample { bytes: file, is_whole: true }, Contents {})
  expect verdict.likeliest is some(finding) and finding.file_type.description == expected
}

test "a sample is enough once every signature is answered" {
  (start, needed) = each(("", some(1)), ("P...", some(5)), ("P....", none), ("M.~..", some(127)))
  expect size_needed(small_policy(), Sample { bytes: start, is_whole: false }) == needed
}
