import ./samples { reading }

test "inputs are taken together" {
  var inputs = Inputs.new()
  expect inputs.observe([reading(3, "a", 100, 40), reading(4, "b", 50, 0)]) == Progress {
    names: ["a", "b"],
    growing: [],
    position: 40,
    remaining: 110,
    consumed: 40,
    is_any_open: true,
  }
}

test "closing an input doesn't take back what was read from it" {
  var inputs = Inputs.new()
  _ = inputs.observe([reading(3, "a", 100, 100)])
  expect inputs.observe([reading(4, "b", 50, 10)]) == Progress {
    names: ["b"],
    growing: [],
    position: 10,
    remaining: 40,
    consumed: 110,
    is_any_open: true,
  }
}

test "a file that's open twice counts once, at its slower reader" {
  var inputs = Inputs.new()
  expect inputs.observe([reading(3, "a", 100, 90), reading(3, "a", 100, 20)]).remaining == 80
}

test "an offset past the end of one input takes nothing off another" {
  var inputs = Inputs.new()
  expect inputs.observe([reading(3, "a", 100, 500), reading(4, "b", 50, 0)]).remaining == 50
}

test "an input that has grown stays marked" {
  var inputs = Inputs.new()
  expect inputs.observe([reading(3, "a", 100, 0)]).growing == []
  for _ in 0..2 {
    expect inputs.observe([reading(3, "a", 101, 0)]).growing == ["a"]
  }
}

test "inputs too large to add up are refused" {
  var inputs = Inputs.new()
  expect inputs.observe([
    reading(3, "a", Int.max_value(), 0),
    reading(4, "b", 1, 0),
  ]) fails TooLarge {}
}
