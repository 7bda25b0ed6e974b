import ./src/helpers { small_policy }

fn start(name: Str = "a") -> Download { Download.new(small_policy(), name) }

test "an allowed file is held until it's known, and then flows through" {
  var download = start()
  expect download.push("P.") == "" and download.push("") == "" and download.push("..") == ""
  expect download.status() == :checking and download.explanation() == ""
  expect download.push("12") == "P...12" and download.status() == :passing
  expect download.push("$$") == "$$"
  expect download.finish() == ""
}

test "a short file is decided when it ends" {
  var download = start()
  expect download.push("P") == "" and download.finish() == "P"
  expect download.push("more") fails :has_ended
  expect download.finish() fails :has_ended
}

test "an empty file is of no known type" {
  var download = start("a.pic")
  expect download.finish() == "" and download.status() == :paused
}

test "a blocked file releases nothing, and can't be approved" {
  var download = start("a.pic")
  expect download.push("M.\u{7}....") == "" and download.status() == :checking
  expect download.push("X") == "" and download.status() == :refused
  expect download.held.is_empty()
  expect download.push("more") fails :is_refused
  expect download.approve() fails :is_not_paused
  expect download.finish() == "" and download.status() == :refused
}

test "a paused download takes nothing more until it's approved" {
  var download = start()
  expect download.push("$....") == "" and download.status() == :paused
  expect download.explanation() == "This file looks like a script. Approval is needed for scripts."
  expect download.push("more") fails :is_paused
  expect download.approve() == "$...." and download.push("more") == "more"
  expect download.deny() fails :is_not_paused
}

test "the parent can answer after the file has ended" {
  var download = start()
  expect download.push("?????") == "" and download.finish() == ""
  expect download.approve() == "?????"
}

test "a denial is final" {
  var download = start()
  _ = download.push("$....")
  download.deny()
  expect download.status() == :refused and download.held.is_empty()
  expect download.approve() fails :is_not_paused
}

test "nothing can be approved in advance" {
  var download = start()
  expect download.approve() fails :is_not_paused
  expect download.deny() fails :is_not_paused
}

test "an offset past the limit is only harmless if the file ends within the limit" {
  var download = start()
  expect download.push("PM~".pad_end(16, '.')) == "" and download.status() == :checking
  var longer = copy download
  expect download.finish().size == 16
  expect longer.push(".") == "" and longer.status() == :refused
}
