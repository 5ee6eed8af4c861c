test "a list is put in order, from ordinary to rare" {
  expect Choice.read("1")?.one_ins == [1]
  expect Choice.read("1000,9,100")?.one_ins == [9, 100, 1000]
  expect Choice.read("8,7,6,5,4,3,2,1")?.text() == "1,2,3,4,5,6,7,8"
}

test "a number is in digits alone, and doesn't start with 0" {
  number = each("", "0", "00", "05", "+5", "-5", "2.5", "5.0", "1e2", "1_0", " 5", "5 ", "5\n", "٥")
  expect Choice.read(each(number, "2,{number}", "{number},2")) is none
}

test "a list has up to eight different numbers, with only commas between them" {
  expect Choice.read(each("5,2,5", "1,2,3,4,5,6,7,8,9", "2,,5", "2;5", "2 5", "1,000")) is none
}

test "a number that no table could support isn't read as a smaller one" {
  expect Choice.read("18446744073709551621") is none
}

test "any numbers are read back, unless there's a 0, a repeat or too many" (numbers: [u8]) {
  is_valid = 1 <= numbers.size <= 8 and not numbers.has(0) and Set.of(numbers).size == numbers.size
  choice = Choice.read(numbers.map(number => "{number}").join(","))
  expect (choice is not none) == is_valid
  if is_valid {
    expect choice?.one_ins == numbers.map(number => Int(number)).sorted()
  }
}
