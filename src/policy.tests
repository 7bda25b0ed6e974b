import ./helpers { rule }

const two_types = """
  type pictures "a picture"
    signature 1 at 2 within 3 "GIF"
  type programs "a program"
    signature 1 at le32(5) "a long pattern"
  """

fn actions(rules: [Rule]) -> List<Action> {
  made = Policy.new(two_types, rules, 100)
  made.types.map(file_type => made.action_for(file_type))
}

test "each type gets its category's rule, and the parent is asked where there's none" {
  expect actions([rule("pictures", :allow), rule("programs", :block)]) == [:allow, :block]
  expect actions([rule("pictures", :allow)]) == [:allow, :ask]
  expect actions([]) == [:ask, :ask]
}

test "of two rules for a category the stricter wins, in either order" {
  (lenient, strict) = each((Action.allow, Action.ask), (:allow, :block), (:ask, :block))
  expect actions([rule("pictures", lenient), rule("pictures", strict)])[0] == strict
  expect actions([rule("pictures", strict), rule("pictures", lenient)])[0] == strict
}

fn problem_with(text: Str, rules: [Rule], look_limit: u32) -> Text {
  _ = Policy.new(text, rules, look_limit) catch problem { return problem.message() }
  "none"
}

test "a bad table, a misspelled category or too small a limit is refused" {
  expect problem_with("\nnonsense", [], 9) == "line 2 of the table: expected `type`"
  expect problem_with(two_types, [rule("pictures", :allow), rule("program", :block)], 9)
    == "rule 2 names a category that isn't in the table"
  expect problem_with(two_types, [], 8) == "the table needs a look limit of at least 9 bytes"
  expect problem_with(two_types, [], 9) == "none"
}
