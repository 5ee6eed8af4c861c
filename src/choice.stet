// The rarities at which the user asks for each offer's cost.

// The T of each "1 in T", from ordinary to rare.
pub type Choice { pub readonly one_ins: List<Int> }
  claim 1 <= @one_ins.size <= 8
  claim every one_in in @one_ins { one_in >= 1 }
  claim every at in 1..@one_ins.size { @one_ins[at - 1] < @one_ins[at] }

pub Choice is Shown {
  fn text(self) -> Text { @one_ins.map(one_in => "{one_in}").join(",") }
}

pub Choice is FromText {
  misfit = "has to be one to eight different whole numbers, as in 10,100,250. Each is "
    + "from 1 to the number of years, in digits alone, with no 0 in front"

  fn read(text: Str) -> Choice? {
    var one_ins = List<Int>()
    for digits in text.split(',') {
      one_in = try digits.parse_digits(10)
      if one_in == 0 or digits.starts_with("0") or one_ins.has(one_in) or one_ins.size == 8 {
        return none
      }

      one_ins.push(one_in)
    }

    Choice { one_ins: one_ins.sorted() }
  }
}
