// Exact fractions that are never negative, of any size.
import big { Nat }

// `Fraction.of` keeps these in lowest terms, so `==` compares values.
pub type Fraction { pub readonly top: Nat, pub readonly bottom: Nat }
  claim @bottom.value() > 0

pub fn nat(n: Int) -> Nat {
  require n >= 0
  claim result.value() == n

  Nat.from_u64(u64(n))
}

// Divides where the caller knows that nothing is left over.
pub fn divide_exactly(dividend: Nat, divisor: Nat) -> Nat {
  claim result.value() * divisor.value() == dividend.value()
  claim divisor.value() > 0

  division = dividend.div_rem(divisor) else panic("division by zero")
  if not division.remainder.is_zero() { panic("a division that should be exact has a remainder") }
  division.quotient
}

pub fn difference(larger: Nat, smaller: Nat) -> Nat {
  larger.checked_sub(smaller) else panic("a number would be negative")
}

pub fn least_common_multiple(a: Nat, b: Nat) -> Nat { a.mul(divide_exactly(b, a.gcd(b))) }

// The number of ways to choose some things from among more.
pub fn binomial(among: Int, chosen: Int) -> Nat {
  var ways = nat(1)
  for done in 0..chosen {
    ways = divide_exactly(ways.mul(nat(among - done)), nat(done + 1))
  }

  ways
}

pub fn sum(numbers: [Nat]) -> Nat {
  claim result.value() == numbers.sum(number => number.value())

  var so_far = nat(0)
  for number in numbers { so_far = so_far.add(number) }
  so_far
}

// Returns the smallest whole numbers in the same proportions. They mustn't all be zero.
pub fn without_common_factor(numbers: [Nat]) -> List<Nat> {
  var common = nat(0)
  for number in numbers { common = common.gcd(number) }
  numbers.map(number => divide_exactly(number, common))
}

pub fn Fraction.of(top: Nat, bottom: Nat) -> Fraction {
  require not bottom.is_zero()
  claim result.top.value() * bottom.value() == top.value() * result.bottom.value()

  common = top.gcd(bottom)
  Fraction { top: divide_exactly(top, common), bottom: divide_exactly(bottom, common) }
}

pub fn ratio(top: Int, bottom: Int) -> Fraction {
  require top >= 0, bottom > 0
  claim result.top.value() * bottom == top * result.bottom.value()

  Fraction.of(nat(top), nat(bottom))
}

pub fn Fraction.is_zero(self) -> Bool {
  claim result == (@top.value() == 0)

  @top.is_zero()
}

pub fn Fraction.is_one(self) -> Bool {
  claim result == (@top.value() == @bottom.value())

  @top.compare(@bottom) == 0
}

pub fn Fraction.add(self, other: Fraction) -> Fraction {
  claim result.top.value() * (@bottom.value() * other.bottom.value())
    == (@top.value() * other.bottom.value() + other.top.value() * @bottom.value())
      * result.bottom.value()

  Fraction.of(@top.mul(other.bottom).add(other.top.mul(@bottom)), @bottom.mul(other.bottom))
}

pub fn Fraction.mul(self, other: Fraction) -> Fraction {
  claim result.top.value() * (@bottom.value() * other.bottom.value())
    == (@top.value() * other.top.value()) * result.bottom.value()

  Fraction.of(@top.mul(other.top), @bottom.mul(other.bottom))
}

pub fn Fraction.is_at_most(self, other: Fraction) -> Bool {
  claim result == (@top.value() * other.bottom.value() <= other.top.value() * @bottom.value())

  @top.mul(other.bottom).compare(other.top.mul(@bottom)) <= 0
}

pub fn Fraction.inverse(self) -> Fraction {
  claim result.top.value() * @top.value() == @bottom.value() * result.bottom.value()

  Fraction.of(@bottom, @top)
}

// `other` mustn't be the larger.
pub fn Fraction.sub(self, other: Fraction) -> Fraction {
  claim result.top.value() * (@bottom.value() * other.bottom.value())
    == (@top.value() * other.bottom.value() - other.top.value() * @bottom.value())
      * result.bottom.value()

  top = @top.mul(other.bottom).checked_sub(other.top.mul(@bottom))
    else panic("a fraction would be negative")
  Fraction.of(top, @bottom.mul(other.bottom))
}

// A sum of fractions as it's done on paper, over the product of their bottoms.
pub spec data PaperSum { top: Int, bottom: Int }

pub spec fn paper_sum(fractions: [Fraction]) -> PaperSum {
  claim result.bottom > 0

  last = fractions.last() else return PaperSum { top: 0, bottom: 1 }
  before = paper_sum(fractions[..fractions.size - 1])
  PaperSum {
    top: before.top * last.bottom.value() + last.top.value() * before.bottom,
    bottom: before.bottom * last.bottom.value(),
  }
}

pub spec fn Fraction.equals(self, sum: PaperSum) -> Bool {
  @top.value() * sum.bottom == sum.top * @bottom.value()
}

pub fn total(fractions: [Fraction]) -> Fraction {
  claim result.equals(paper_sum(fractions))

  var so_far = ratio(0, 1)
  for at, fraction in fractions {
    invariant so_far.equals(paper_sum(fractions[..at]))

    so_far = so_far.add(fraction)
  }

  so_far
}

// Such as 3/8, or 2 for a whole number.
pub fn Fraction.exact(self) -> Text {
  claim result == decimal(@top.value()) + "/" + decimal(@bottom.value())
    or (result == decimal(@top.value()) and @bottom.value() == 1)

  if @bottom == nat(1) { @top.decimal() } else { "{@top.decimal()}/{@bottom.decimal()}" }
}

// Whether `number` is the nearest whole number to this fraction times `scale`. A half goes up.
spec fn Fraction.rounds_to(self, scale: Int, number: Int) -> Bool {
  -@bottom.value() < 2 * (number * @bottom.value() - @top.value() * scale) <= @bottom.value()
}

fn Fraction.rounded(self, scale: Size) -> Nat {
  claim @rounds_to(scale, result.value())

  division = @top.mul(nat(2 * scale)).add(@bottom).div_rem(@bottom.mul(nat(2)))
  (division else panic("a fraction's bottom is zero")).quotient
}

// What a reader makes of a number with two places, in hundredths. So it's 1250 for "12.50".
spec fn read_hundredths(text: [u8]) -> Int? {
  point = text.size - 3
  if point < 1 or text[point] != '.' { return none }
  digits = text[..point] + text[point + 1..]
  if every digit in digits { '0' <= digit <= '9' } { value_of_digits(digits, 10) } else { none }
}

fn hundredths_text(hundredths: Nat) -> Text {
  claim read_hundredths(result) == hundredths.value()

  digits = hundredths.decimal().pad_start(3, '0')
  "{digits[..digits.size - 2]}.{digits[digits.size - 2..]}"
}

// The value to two places.
pub fn Fraction.decimal(self) -> Text {
  claim read_hundredths(result) is some(shown) and @rounds_to(100, shown)

  hundredths_text(@rounded(100))
}

// A chance to two places.
pub fn Fraction.percent(self) -> Text {
  // Only the impossible is 0%, and only the certain is 100%.
  claim (result == "0%") == (@top.value() == 0)
  claim (result == "100%") == (@top.value() == @bottom.value())

  // Any other chance is shown to the nearest hundredth, but never as 0.00% or 100.00%.
  claim result == "0%"
    or result == "100%"
    or (result == "<0.01%" and @rounds_to(10_000, 0))
    or (result == ">99.99%" and @rounds_to(10_000, 10_000))
    or (result.ends_with("%")
      and read_hundredths(result[..result.size - 1]) is some(shown)
      and @rounds_to(10_000, shown)
      and shown != 0
      and shown != 10_000)

  if @is_zero() { return "0%" }
  if @is_one() { return "100%" }

  hundredths = @rounded(10_000)
  if hundredths.is_zero() { return "<0.01%" }
  if hundredths == nat(10_000) { return ">99.99%" }
  "{hundredths_text(hundredths)}%"
}
