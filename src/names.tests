import ./helpers { name_list }

test "names of any size are written as they were added, and none is added twice" (
  given: List<Text>,
) {
  var names = Names.new(), added = List<Text>()
  for name in given + given {
    expect names.add(name) == not added.has(name)
    added.push_unique(name)
  }

  expect name_list(names) == added
  for sample, name in added { expect names.find(name) == sample }
}
