import ./examples { name_list }

test "names of any size are written as they were added" (given: List<Text>) {
  var names = Names.new()
  for name in given { names.add(name) }
  expect name_list(names) == given
}
