fn reads(names: [Str]) -> List<Node> {
  names.map(name => Node { kind: :integer, action: :input(name) })
}

test "an array has to have as many cells as its shape says" {
  var inputs = Inputs()
  expect inputs.set("a", [2, 2], [1, 2, 3]) fails :wrong_size([2, 2], 3)
  expect inputs.set("a", [-1, -1], [1]) fails :bad_shape([-1, -1])
  expect inputs.get("a") is none
}

test "only the arrays that a formula uses have to fit" {
  var inputs = Inputs()
  inputs.set("row", [3], [1, 2, 3])
  inputs.set("column", [2, 1], [1, 2])
  inputs.set("pair", [2], [1, 2])
  inputs.set_scalar("gain", 7)
  expect common_shape(inputs, reads(["gain", "row", "column"])) == [2, 3]
  expect common_shape(inputs, reads(["row", "column", "pair"])) fails :clash("pair", [2], [2, 3])
  expect common_shape(inputs, reads(["row", "other"])) fails :missing("other")
}

test "setting a name again replaces its array" {
  var inputs = Inputs()
  inputs.set("a", [3], [1, 2, 3])
  inputs.set("a", [1, 1], [4])
  expect common_shape(inputs, reads(["a"])) == [1, 1]
}
