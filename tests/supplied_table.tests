// Makes policies from the table that comes with the library.

import random { Rng }
import ../src/helpers { rule }
import ../src/policy { Action, Policy }
import ./drawing { pick }

pub const table_text: [u8] = embed "../signatures.txt"
pub const categories = ["pictures", "music", "documents", "archives", "programs"]

// Allows pictures, music and documents, as the family in SPEC.md does. A category that isn't given
// an action has no rule.
pub fn family(limit: u32, programs: Action? = none, archives: Action? = none) -> Policy {
  var rules = ["pictures", "music", "documents"].map(category => rule(category, :allow))
  if programs is some(action) { rules.push(rule("programs", action)) }
  if archives is some(action) { rules.push(rule("archives", action)) }
  Policy.new(table_text, rules, limit)
}

// Gives one category this action, and allows all the others.
pub fn allowing_all_but(category: Str, action: Action, limit: u32) -> Policy {
  rules = categories.map(name => rule(name, if name == category { action } else { :allow }))
  Policy.new(table_text, rules, limit)
}

// Draws an action for each category.
pub fn draw_actions(edit rng: Rng) -> Map<Text, Action> {
  choices = [Action.allow, :allow, :allow, :ask, :block]
  Map.of(categories, name => (copy name, pick(edit rng, choices)))
}

pub fn policy_of(actions: Map<Text, Action>, limit: u32) -> Policy {
  Policy.new(table_text, actions.map((name, action) => rule(name, action)), limit)
}
