// Puts a verdict into plain words for the parent. Every word comes from here or from the table, so
// that a file can't use its name to add a sentence of its own.

must not panic

import ./contents { Clue, Contents }
import ./name { Name }
import ./policy { Policy }
import ./verdict { Finding, Verdict }
import ./zip { Obstacle }

const too_far = "but the part that would tell is too far in to check"

// Whether the words end by asking for just these categories.
pub spec fn asks_for(words: [u8], categories: [Text]) -> Bool {
  words.ends_with("Approval is needed for ".bytes + categories.join(" and ").bytes + ['.'])
}

pub fn explain(verdict: Verdict, policy: Policy, name: Name, contents: Contents) -> Text {
  claim not result.is_empty()
  claim every category in verdict.categories { result.contains(category) }
  claim if verdict.action is :ask and not verdict.categories.is_empty() {
    asks_for(result, verdict.categories)
  }

  var text: Text = match verdict.likeliest {
    some(likeliest) => "This file looks like {likeliest.file_type.description}."
    none => "This file's type wasn't recognized."
  }

  for cause in verdict.causes {
    if verdict.likeliest is some(likeliest) and cause.shares_category(likeliest) { continue }
    text.add(" {other_type(cause)}")
  }

  if verdict.guess is some(guess) { text.add(" {other_type(guess)}") }

  for category in verdict.categories {
    if verdict.causes.any(cause => cause.file_type.category == category) { continue }
    if contents.clues.get(category) is some(clue) { text.add(" It contains {entry_with(clue)}.") }
  }

  if verdict.action is not :allow and contents.obstacle is some(obstacle) {
    text.add(" What's in it couldn't all be checked, because {reason_for(obstacle)}.")
  }

  if not verdict.fits_name and disguise(policy, name) is some(sentence) { text.add(" {sentence}") }

  categories = categories_in(verdict)
  match verdict.action {
    :allow => "{text} The rules allow {categories}."
    :ask => "{text} Approval is needed for {categories}."
    :block => "{text} The rules block {categories}."
  }
}

fn categories_in(verdict: Verdict) -> Text {
  if verdict.categories.is_empty() {
    return verdict.likeliest?.file_type.category else "unknown types"
  }

  verdict.categories.join(" and ")
}

// Says why a rule was applied that isn't the likeliest type's.
fn other_type(cause: Finding) -> Text {
  description = cause.file_type.description
  match cause.evidence {
    :matched(_) => "It also looks like {description}."
    :possible => "It may be {description}, {too_far}."
    :named(extension) =>
      "Its name ends in .{extension}, so the computer may open it as {description}."
  }
}

fn entry_with(clue: Clue) -> Text {
  match clue.evidence {
    :matched(_) => clue.description
    :possible => "a file that may be {clue.description}, {too_far}"
    :named(extension) =>
      "a file whose name ends in .{extension}, so the computer may open that as {clue.description}"
  }
}

table reason_for(obstacle: Obstacle) -> Str {
  :locked     => "it's locked with a password"
  :unfamiliar => "it's packed in an unfamiliar way"
  :damaged    => "it's damaged"
  :too_large  => "it's too large"
}

// Points out the type that a misleading name suggests, if it suggests any.
fn disguise(policy: Policy, name: Name) -> Text? {
  suggested = try policy.types.first_where(file_type => name.suggests(file_type))
  "Its name ends in .{try name.extension_for(suggested)}, as if it were {suggested.description}."
}
