test "the advice is about the most common mishap, and there's none for a perfect trial" {
  sorted = Outcome { kind: :dime, fate: :jar(:dime) }
  stuck = Outcome { kind: :dollar, fate: :stuck }
  early = Outcome { kind: :penny, fate: :jar(:dime) }
  expect advise([sorted]) is none
  expect advise([sorted, sorted, stuck])?.starts_with("1 dollar got stuck.") == true
  expect advise([stuck, early, early])
    == "2 pennies went in with the dimes. "
      + "To roll on, a penny needs a rail whose gaps are under 26 mm."
}
