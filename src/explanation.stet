// Puts a verdict into plain words for the parent. Every word comes from here or from the table, so
// that a file can't use its name to add a sentence of its own.

must not panic

import ./name { Name }
import ./policy { Policy }
import ./verdict { Finding, Verdict }

pub fn explain(verdict: Verdict, policy: Policy, name: Name) -> Text {
  claim not result.is_empty()

  var text: Text = match verdict.likeliest {
    some(likeliest) => "This file looks like {likeliest.file_type.description}."
    none => "This file's type wasn't recognized."
  }

  if other_type(verdict, name) is some(sentence) { text.add(" {sentence}") }
  if disguise(verdict, policy, name) is some(sentence) { text.add(" {sentence}") }

  category = verdict.cause?.file_type.category else "unknown types"
  match verdict.action {
    :allow => "{text} The rules allow {category}."
    :ask => "{text} Approval is needed for {category}."
    :block => "{text} The rules block {category}."
  }
}

// Says why a rule was applied that isn't the likeliest type's.
fn other_type(verdict: Verdict, name: Name) -> Text? {
  cause = try verdict.cause
  if verdict.likeliest is some(likeliest) and likeliest.action == cause.action { return none }

  description = cause.file_type.description
  match cause.evidence {
    :matched(_) => "It also looks like {description}."
    :possible => "It may be {description}, but the part that would tell is too far in to check."
    :named => {
      extension = try name.extension_for(cause.file_type)
      "Its name ends in .{extension}, so the computer may open it as {description}."
    }
  }
}

// Points out a name that suggests a type which hasn't been mentioned.
fn disguise(verdict: Verdict, policy: Policy, name: Name) -> Text? {
  if fits(name, verdict.likeliest) { return none }
  if other_type(verdict, name) is not none and fits(name, verdict.cause) { return none }

  suggested = try policy.types.first_where(file_type => name.suggests(file_type))
  "Its name ends in .{try name.extension_for(suggested)}, as if it were {suggested.description}."
}

fn fits(name: Name, finding: Finding?) -> Bool {
  finding is some(found) and name.suggests(found.file_type)
}
