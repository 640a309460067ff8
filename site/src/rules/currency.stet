// The kinds of coin, from the smallest to the largest. Diameters are in millimeters. They're in
// the same order as the real coins', but further apart, so that a gap can be judged by eye.
pub table Kind | diameter: Diameter | cents: Int | plural: Str {
  dime         | 18                 | 10         | "dimes"
  penny        | 26                 | 1          | "pennies"
  nickel       | 36                 | 5          | "nickels"
  quarter      | 48                 | 25         | "quarters"
  dollar       | 62                 | 100        | "dollars"
}

pub type Diameter = Int where 18 <= it <= 62

// Gives "1 penny" or "3 pennies".
pub fn Kind.counted(self, count: Int) -> Text { count.with_noun(@name, @plural) }

// Gives "$1.05" for 105.
pub fn money(cents: Int) -> Text { "${cents / 100}.{(cents % 100).zero_pad(2)}" }

expect money(0) == "$0.00"
expect money(7) == "$0.07"
expect money(1230) == "$12.30"
expect Kind.penny.counted(1) == "1 penny" and Kind.penny.counted(3) == "3 pennies"
