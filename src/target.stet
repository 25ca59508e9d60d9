// A blocking target, and how destinations are judged against it.
import decimal
import server/store

// A share of the calls. It's kept as it was written, since a float would put some blocking that's
// just over the target under it.
pub type Target { pub readonly written: Text }

pub Target is store.Row

// Returns none unless `written` is a number that's at least 0 and less than 1.
pub fn Target.of(written: Str) -> Target? {
  share = try decimal.split(written)
  (digits, power) = share.significant()
  is_in_range = digits.is_empty() or (not share.is_negative and digits.size + power <= 0)
  if not is_in_range { return none }
  Target { written }
}

// Returns the most calls that may be blocked, which is this share of `offered`, rounded down.
pub fn Target.allowance(self, offered: Size) -> Int {
  share = decimal.split(@written) else panic("it was read when the target was made")
  (digits, power) = share.significant()

  // This is long multiplication from the last digit, which keeps only the carry.
  var carry = 0
  for digit in reverse digits.bytes { carry = (carry + Int(digit - '0') * offered) / 10 }
  for _leading_zero in digits.size..(-power) {
    if carry == 0 { break }
    carry /= 10
  }

  carry
}

// One destination's calls in the hours that are judged.
pub data Blocking { destination: Text, offered: Size = 0, blocked: Size = 0 }

// Returns the destination with the highest blocking among those that had calls. If it meets a
// target, so do the rest.
pub fn worst_of(judged: [Blocking]) -> Blocking? {
  claim (result is none) == judged.all(it => it.offered == 0)
  claim if result is some(worst) { is_worst(worst, judged) }

  // A tie goes to the first.
  claim if result is some(worst) {
    any at in 0..judged.size {
      judged[at] == worst and every earlier in judged[..at] {
        earlier.offered == 0 or not is_at_most(worst.blocked, worst.offered, earlier)
      }
    }
  }

  var worst: Size? = none
  for i, next in judged {
    if next.offered == 0 { continue }
    if worst is some(at) and not next.is_worse_than(judged[at]) { continue }
    worst = i
  }

  judged[try worst]
}

fn Blocking.is_worse_than(self, other: Blocking) -> Bool {
  i128(@blocked) * i128(other.offered) > i128(other.blocked) * i128(@offered)
}

// ## The terms of the claims

spec fn is_worst(worst: Blocking, judged: [Blocking]) -> Bool {
  worst.offered > 0 and judged.has(worst) and every other in judged {
    other.offered == 0 or is_at_most(other.blocked, other.offered, worst)
  }
}

// `blocked` is no larger a share of `offered` than the other's blocking is.
pub spec fn is_at_most(blocked: Int, offered: Int, other: Blocking) -> Bool {
  blocked * other.offered <= other.blocked * offered
}
