const right = Outcome { kind: :dollar, fate: :jar(:dollar) }
const wrong = Outcome { kind: :quarter, fate: :jar(:dime) }

test "each coin is added to one total" {
  coins = [
    right,
    wrong,
    Outcome { kind: :dime, fate: :floor },
    Outcome { kind: :penny, fate: :stuck },
    Outcome { kind: :nickel, fate: none },
  ]
  expect add_up(coins) == Tally { sorted: 100, misplaced: 25, spilled: 11, to_come: 5 }
}

test "stars are for two thirds of the coins, for all of them, and for all of them within par" {
  expect stars([right, wrong], 10, 100) == 0
  expect stars([right, right, wrong], 10, 100) == 1
  expect stars([right, right], 101, 100) == 2
  expect stars([right, right], 100, 100) == 3
}
