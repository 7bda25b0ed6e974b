// A table of file types, together with what the parent wants done about each category.

must not panic

import ./catalog { BadLine, FileType, held_by, said_by }

// What a parent wants done with a file. `ask` comes first, so that it's what a zeroed rule has in
// C.
pub type Action = ask | allow | block

// Applies to every type that the table puts in this category.
pub data Rule { category: List<u8>, action: Action }

// Why a policy couldn't be made. `unknown_category` has the index of a rule whose category isn't in
// the table, and `limit_too_small` has the smallest look limit that the table can work with.
pub type BadPolicy = bad_table(BadLine) | unknown_category(Size) | limit_too_small(Int)

// Returns the problem in words.
export fn BadPolicy.message(self) -> Text {
  match self {
    :bad_table(bad) => "line {bad.line} of the table: {bad.problem}"
    :unknown_category(index) => "rule {index + 1} names a category that isn't in the table"
    :limit_too_small(needed) => "the table needs a look limit of at least {needed} bytes"
  }
}

// A table of file types, and a parent's rules. It never changes once it's made.
pub type Policy {
  pub readonly types: List<FileType>,
  pub readonly rules: List<Rule>,
  pub readonly look_limit: u32,
}

// Makes a policy from the text of a table and the parent's rules. A file's type is decided from at
// most its first `look_limit` bytes. A ZIP file shares that limit with the ZIP files in it.
export fn Policy.new(table_text: [u8], rules: [Rule], look_limit: u32) -> Policy fails BadPolicy {
  claim if succeeds { result.rules == rules and result.look_limit == look_limit }

  // **The table.** Its types hold all that the text says, in the same order, and nothing else.
  claim if succeeds { held_by(result.types) == said_by(table_text) }

  // A table that can be read is only refused for a rule's category, or for the limit.
  claim if catalog.parse(table_text) returns listed {
    succeeds == (are_all_known(rules, listed) and all_fit(listed, look_limit))
      and if succeeds { result.types == listed }
  }

  claim if catalog.parse(table_text) fails bad { fails :bad_table(bad) }
  claim terminates

  types = catalog.parse(table_text) catch bad { fail :bad_table(bad) }

  // If a misspelled category were ignored, what the parent meant to block wouldn't be.
  for index, rule in rules {
    invariant are_all_known(rules[..index], types)

    if not types.any(file_type => rule.covers(file_type)) { fail :unknown_category(index) }
  }

  // A type whose fixed offset is past the limit could never be ruled out, for any long file.
  var needed = 0
  for index, file_type in types {
    invariant (needed <= look_limit) == all_fit(types[..index], look_limit)

    for signature in file_type.signatures { needed = max(needed, signature.fixed_reach()) }
  }

  if look_limit < needed { fail :limit_too_small(needed) }
  Policy { types, rules, look_limit }
}

spec fn are_all_known(rules: [Rule], types: [FileType]) -> Bool {
  every rule in rules {
    any file_type in types { rule.category == file_type.category.bytes }
  }
}

spec fn all_fit(types: [FileType], look_limit: Int) -> Bool {
  every file_type in types {
    every signature in file_type.signatures { signature.fits_within(look_limit) }
  }
}

fn Rule.covers(self, file_type: FileType) -> Bool { @category == file_type.category.bytes }

// Returns the strictest rule for the type's category. Without one, the parent is asked.
pub fn Policy.action_for(self, file_type: FileType) -> Action {
  spec category = file_type.category.bytes

  claim (result is :block)
    == any rule in @rules { rule.category == category and rule.action is :block }
  claim (result is :allow)
    == (any rule in @rules { rule.category == category } and every rule in @rules {
      if rule.category == category { rule.action is :allow }
    })

  // **Unset.** C sees an action as its position, so one that's left unset is 0. That asks.
  claim every rule in @rules {
    if rule.category == category and Int(rule.action) == 0 {
      rule.action is :ask and result is not :allow
    }
  }

  if @has_rule(file_type, :block) { return :block }
  if @has_rule(file_type, :allow) and not @has_rule(file_type, :ask) { :allow } else { :ask }
}

fn Policy.has_rule(self, file_type: FileType, action: Action) -> Bool {
  @rules.any(rule => rule.covers(file_type) and rule.action == action)
}
