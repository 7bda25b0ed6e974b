import ./policy { Action, Rule }

pub fn rule(category: Str, action: Action) -> Rule {
  Rule { category: copy category.bytes, action }
}
