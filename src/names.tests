test "an order is accepted if it names known members, each at most once" {
  members = Directory(["a", "b", "c"])
  expect members.find_each_once([]) == []
  expect members.find_each_once(["c", "a"]) == [2, 0]
  expect members.find_each_once(["b", "c", "a"]) == [1, 2, 0]
  expect members.find_each_once(["a", "b", "a"]) fails :repeated("a")
  expect members.find_each_once(["a", "B"]) fails :unknown("B")
}

test "two things can't share a name" { expect Directory(["a", "b", "b"]) fails :repeated("b") }

test "a name has to be fit to print" {
  expect Name.of("Träger 1") is not none
  expect Name.of(each("", " ", "a\nb", "\u{1b}[2J")) is none
}
