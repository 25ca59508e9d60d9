fn allowance(written: Str, offered: Size) -> Int? { Target.of(written)?.allowance(offered) }

test "a target is at least 0 and less than 1" {
  for good in ["0", "-0", "-0.0", "0e7", "0.5", "9e-1", "0.99999999999999999999", "1e-400"] {
    expect Target.of(good)?.written == good
  }

  for bad in ["1", "1.0", "0.1e1", "2", "1e400", "-0.01", "-1e-400", "", "half"] {
    expect Target.of(bad) is none
  }
}

test "blocking may equal the target, but not pass it by any amount" {
  expect allowance("0.02", 750) == 15 and allowance("0.02", 749) == 14
  expect allowance("0.29", 100) == 29  // In floats, this product is just under 29.
  expect allowance("0.3333333333333333", 3) == 0
  expect allowance("0.33333333333333333333333334", 3) == 1
  expect allowance("0.99999999999999999999", 50_000_000) == 49_999_999
  expect allowance("2E-8", 50_000_000) == 1 and allowance("1.9e-8", 50_000_000) == 0
  expect allowance(each("0", "-0.0", "0e7", "1e-999999999"), 50_000_000) == 0
}

type Millionths = Int where 0 <= it < 1_000_000

test "an allowance is the exact product, rounded down" (share: Millionths, offered: u32) {
  for written in ["0.{share.zero_pad(6)}", "{share}e-6", "{share}.00e-6"] {
    expect allowance(written, Int(offered)) == share * Int(offered) / 1_000_000
  }
}

fn worst_among(calls: [(Size, Size)]) -> Text? {
  judged = List.filled_by(calls.size, i => {
    Blocking { destination: "d{i}", offered: calls[i].0, blocked: calls[i].1 }
  })

  worst_of(judged).map(worst => worst.destination)
}

test "the worst destination has the highest share blocked, and is the first if there's a tie" {
  expect worst_among([(500, 5), (15, 4), (100, 20)]) == "d1"
  expect worst_among([(10, 1), (3, 1), (6, 2)]) == "d1"
  expect worst_among([(0, 0), (7, 0), (9, 0)]) == "d1"
  expect worst_among([(0, 0), (0, 0)]) is none
}
