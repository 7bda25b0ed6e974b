test "a name is only converted if it's from DOS" {
  name = concat(["a.m", [152], "s", [213]])
  expect tidied(name, is_from_dos: true) == "a.msi" and tidied(name, is_from_dos: false) == name
}
