import ./helpers { small_policy, small_table }
import ./signature { Sample }
import ./verdict { judge }

fn words_for(claimed: Str, bytes: [u8], is_whole: Bool = true) -> Text {
  policy = small_policy()
  name = Name.new(claimed, policy.types)
  explain(judge(policy, name, Sample { bytes, is_whole }, Contents {}), policy, name, Contents {})
}

test "an explanation gives the type and its rule" {
  expect words_for("a.pic", "P") == "This file looks like a picture. The rules allow pictures."
  expect words_for("a", "$") == "This file looks like a script. Approval is needed for scripts."
  expect words_for("a.run", "M.\u{3}X")
    == "This file looks like a program. The rules block programs."
  expect words_for("a", "?")
    == "This file's type wasn't recognized. Approval is needed for unknown types."
}

test "the heavier of two equally strict matches is the one that's named" {
  expect words_for("a", "PS") == "This file looks like a picture. The rules allow pictures."
  expect words_for("a", "PSong") == "This file looks like a song. The rules allow music."
}

test "a stricter type is named after the likeliest one" {
  picture = "This file looks like a picture."
  expect words_for("a.pic", "P$")
    == "{picture} It also looks like a script. Approval is needed for scripts."
  expect words_for("a.pic", "PM~.....", is_whole: false)
    == "{picture} It may be a program, but the part that would tell is too far in to check."
      + " The rules block programs."
  expect words_for("a.RUN", "P")
    == "{picture} Its name ends in .run, so the computer may open it as a program."
      + " The rules block programs."
}

test "a type that can't be ruled out is a better reason than the name" {
  expect words_for("a.run", "PM~.....", is_whole: false)
    == "This file looks like a picture. It may be a program, but the part that would tell is too"
      + " far in to check. The rules block programs."
}

test "each category that needs approval is named once, with its strongest evidence" {
  policy = Policy.new(small_table, [], 16)
  name = Name.new("a.song", policy.types)
  verdict = judge(policy, name, Sample { bytes: "PM~$....", is_whole: false }, Contents {})
  expect explain(verdict, policy, name, Contents {})
    == "This file looks like a picture. It also looks like a script."
      + " It may be a program, but the part that would tell is too far in to check."
      + " Its name ends in .song, so the computer may open it as a song."
      + " Approval is needed for pictures and scripts and programs and music."
}

test "a misleading name is pointed out" {
  disguise = "Its name ends in .pic, as if it were a picture."
  expect words_for("a.pic", "$")
    == "This file looks like a script. {disguise} Approval is needed for scripts."
  expect words_for("a.pic", "?")
    == "This file's type wasn't recognized. {disguise} Approval is needed for unknown types."
}

test "none of a name's own words get into the explanation" (stem: Text) {
  expect words_for("{stem.replace("\0", "")}.pic", "$") == words_for("a.pic", "$")
}
