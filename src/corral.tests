const calf = Kind { earmark: "sara-1", age: :calf, sex: :male }
const cow = Kind { earmark: "gaup-1", age: :adult, sex: :female }

test "animals are counted in, moved and counted out" {
  var corral = Corral()
  corral.move(outside, "a", calf, 5)
  corral.move("a", "b", calf, 2)
  expect corral.pen("a").held.count(calf) == 3 and corral.balance() == 5

  corral.move("b", outside, calf, 2)
  expect corral.pen("b").held.is_empty() and corral.balance() == 3
}

test "an animal that nobody saw enter a pen leaves it short, whatever comes in later" {
  var corral = Corral()
  corral.move("a", "b", cow, 1)
  expect corral.pen("b").held.count(cow) == 1 and corral.balance() == 0

  corral.move(outside, "a", cow, 1)
  expect corral.pen("a").held.count(cow) == 1 and corral.pen("a").short.count(cow) == 1
}

test "a merger takes along both the animals and the shortage" {
  var corral = Corral()
  corral.move(outside, "a", calf, 2)
  corral.move(outside, "b", calf, 1)
  corral.move("a", "c", cow, 1)
  corral.merge("a", "b")
  expect corral.pen("a") == Pen {}
  expect corral.pen("b").held.count(calf) == 3 and corral.pen("b").short.count(cow) == 1
  expect corral.balance() == 3
}

test "a dispute stays on its pen through other pens' mergers, and moves no animal" {
  var corral = Corral()
  corral.move(outside, "a", calf, 2)
  corral.move(outside, "b", calf, 1)
  for gate in ["north", "east"] { corral.dispute("a", :gate(Name(gate))) }

  corral.merge("b", "c")
  expect corral.pen("a").disputes.keys() == [:gate("north"), :gate("east")]
  expect corral.pen("a").held.count(calf) == 2 and corral.pen("c").disputes.is_empty()
}
