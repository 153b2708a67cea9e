import ./helpers { name_list }

fn parse(text: [u8]) -> Samples {
  var samples = Samples.new()
  for line in text.lines() { samples.add_line(line) }
  samples
}

test "a chromosome with no name gets its number, and comments don't count" {
  samples = parse("# made up\nann 0110\n\n  1000 \nzoë\t 0011")
  var words = [u64(0); 3]
  samples.panel.read_window(0, 4, edit words)
  expect name_list(samples.names) == ["ann", "2", "zoë"]
  expect samples.panel.site_count == 4 and words == [0b0110, 0b0001, 0b1100]
}

test "a sample is found by its exact name, or by its number if it has none" {
  samples = parse("# made up\nann 0\n\n1\nAnn 0\n7 1")
  expect ["ann", "2", "Ann", "7"].map(name => samples.names.find(name)) == [0, 1, 2, 3]
  expect samples.names.find(each("", "an", "anna", "ANN", " ann", "1", "02", "4")) is none
  expect samples.names.find([0xff]) is none
}

test "of a line's faults, its name's is reported first, and its length's last" {
  expect parse(concat(["0\n", [0x1b], " 0x"])) fails BadLine { number: 2, problem: :bad_name }
  expect parse("01 0\n01 11") fails BadLine { number: 2, problem: :two_chromosomes }
  expect parse("01 0\n01 1x") fails BadLine { number: 2, problem: :repeated_name }
  expect parse("a 0\na 11") fails BadLine { number: 2, problem: :repeated_name }
  expect parse("0\n01 1x") fails BadLine { number: 2, problem: :not_a_bit(1) }
}

test "a bad line is refused, with its number" {
  expect parse("#\na 01x") fails BadLine { number: 2, problem: :not_a_bit(2) }
  expect parse("a 01 01") fails BadLine { number: 1, problem: :not_a_bit(2) }
  expect parse("ann") fails BadLine { number: 1, problem: :not_a_bit(0) }
  expect parse("01\n011") fails BadLine { number: 2, problem: :wrong_length(3, 2) }
  expect parse("01\n0") fails BadLine { number: 2, problem: :wrong_length(1, 2) }
  expect parse("a 0\na 1") fails BadLine { number: 2, problem: :repeated_name }
  expect parse("2 0\n1") fails BadLine { number: 2, problem: :repeated_name }
  expect parse([0xff, ' ', '0']) fails BadLine { number: 1, problem: :bad_name }
  expect parse([0x1b, ' ', '0']) fails BadLine { number: 1, problem: :bad_name }
}
