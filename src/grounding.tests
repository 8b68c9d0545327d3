import ./builder { Sample }
import ./plan { parse }
import ./samples { two_bays }

// The members of the two bays that aren't held, once some are out.
fn unheld_names(supports: [Str], removed: [Str]) -> List<Text> {
  plan = parse(two_bays().with_supports(supports).json())
  is_standing = plan.members.map(member => not removed.has(member.name))
  find_unheld(plan, is_standing).map(at => plan.members[at].name)
}

test "a member is held through any number of others" {
  expect unheld_names([each("A", "B", "F")], []) == []
  expect unheld_names(["A"], ["middle"]) == []
}

test "a removed member holds nothing" {
  expect unheld_names(["A"], ["left"]) == ["middle", "east", "right"]
  expect unheld_names(["A", "C"], ["left"]) == []
  expect unheld_names(["A", "B", "C"], ["west", "middle", "east"]) == ["left", "right"]
}

test "members that only hold one another aren't held" {
  sample = Sample {}.with_joints([("A", 0, 0), ("B", 0, 3), ("C", 4, 3), ("D", 2, 5)])
    .with_member("tie", "B", "C")
    .with_member("post", "A", "B")
    .with_member("east", "C", "D")
    .with_member("west", "D", "B")
    .with_supports(["A"])
  plan = parse(sample.json())
  expect find_unheld(plan, [true, false, true, true]) == [0, 2, 3]
}

test "a plan with no supports needs no path to the ground" {
  expect find_unheld(parse(two_bays().json()), [false, false, false, true, true]) == []
}
