import ./helpers/samples { after, rental_checklist, yes_no }

test "a follow-up has to come after its parent" {
  expect is_in_order([yes_no("a"), yes_no("b", after("a"))])
  expect not is_in_order([yes_no("b", after("a")), yes_no("a")])
  expect not is_in_order([yes_no("a", after("a"))])
  expect not is_in_order([yes_no("a"), yes_no("a")])
}

test "a branch goes all the way down, and never up or sideways" {
  checklist = rental_checklist()
  expect checklist.branch("let") == Set<Text>.of(["let", "agent", "fees"])
  expect checklist.branch("rental").size == 5
  expect checklist.branch("gifts").size == 1
}
