import ./grid { line }
import ./helpers { numbered }
import ./scene { Scene }
import ./vector { Vector }

const jars: List<Jar> = [
  Jar { kind: :dime, left: 100, right: 250 },
  Jar { kind: :penny, left: 300, right: 450 },
  Jar { kind: :quarter, left: 500, right: 650 },
]

fn gap_at(x: F64) -> Gap {
  Gap { rail: 0, near_side: Vector(x - 15.0, 300), far_side: Vector(x + 15.0, 300) }
}

// Gaps 1 and 2 are above the dimes, 3 over the pennies' rim, 4 and 5 above the pennies, and 6 above
// the quarters.
const six = numbered([150.0, 200.0, 300.0, 350.0, 400.0, 550.0].map(gap_at))

fn penny(deeds: [(Int, Passage)], fate: Fate, x: F64 = 560.0) -> Story {
  Story {
    landing: Landing { coin: 0, kind: :penny, fate, place: Vector(x, 520), tick: 0 },
    visits: deeds.map(((number, passage)) => Visit { gap: six[number - 1].gap, passage }),
    jars,
  }
}

test "a story tells the last three gaps in the order reached, and says if there were more" {
  opening = "The first coin to go astray was a penny."
  last_three: List<(Int, Passage)> = [(6, :too_big), (2, :went_through), (3, :jammed)]
  rest = "was too big for gap 6, went through gap 2, jammed at gap 3, and got stuck."
  expect penny([], :floor).told(six) == "{opening} It fell on the floor."
  expect penny(last_three, :stuck).told(six) == "{opening} It {rest}"
  expect penny([(1, Passage.skipped)] + last_three, :stuck).told(six)
    == "{opening} After 1 earlier gap, it {rest}"
}

test "each remedy gives way to those before it, and names the last gap reached that calls for it" {
  deeds: List<(Int, Passage)> = [
    (5, :skipped), (4, :too_big), (2, :went_through), (1, :went_through), (6, :jammed),
    (3, :jammed),
  ]
  expect penny(deeds, :stuck).remedy(six).starts_with("Widen gap 3 to over 26 mm to let it through")
  expect penny(deeds[..4], :stuck).remedy(six)
    == "It needs a steeper slope or a way out, at its cross."
  expect penny(deeds[..4], :jar(:dime)).remedy(six) == "Slow it down, or widen gap 5."
  expect penny(deeds[1..4], :jar(:dime)).remedy(six) == "Widen gap 4 to over 26 mm."
  expect penny(deeds[2..4], :jar(:dime)).remedy(six) == "Narrow gap 1 to under 26 mm."
  expect penny([(5, :skipped), (4, :skipped), (6, :skipped)], :floor).remedy(six)
    == "Slow it down, or widen gap 4."
}

// A penny is 26 mm across, and a tag says that it fits from 27.
test "a jam calls for widening only at a gap whose tag didn't say that the coin fits" {
  tight = gap_at(150)
  roomy = Gap { rail: 0, near_side: Vector(200, 300), far_side: Vector(231, 300) }
  expect (tight.width(), roomy.width()) == (26, 27)

  cases: List<(List<Gap>, Text)> = [
    ([tight, roomy], "Widen gap 1 to over 26 mm to let it through"),
    ([roomy, tight], "Widen gap 1 to over 26 mm to let it through"),
    ([roomy], "It needs a steeper slope or a way out"),
  ]
  for (jams, remedy) in cases {
    story = Story { ..penny([], :stuck), visits: jams.map(gap => Visit { gap, passage: :jammed }) }
    expect story.remedy(numbered([tight, roomy])).starts_with(remedy)
  }
}

test "a gap is blamed only above the jar in question, and narrowed only above a smaller coin's" {
  (left, right) = ("Its jar is further left.", "Its jar is further right.")
  expect penny([(2, :skipped), (3, :skipped), (6, :too_big)], :jar(:quarter)).remedy(six) == left
  expect penny([(6, :went_through)], :jar(:quarter)).remedy(six) == left
  expect penny([(4, :went_through), (2, :skipped)], :jar(:dime), x: 200).remedy(six) == right
  expect penny([(2, :went_through)], :floor, x: 275).remedy(six) == right
}

test "a gap goes by its present number, and by none once it's changed" {
  story = penny([(2, :skipped), (4, :too_big)], :jar(:quarter))
  shown = numbered([gap_at(350), gap_at(201)])
  expect story.told(shown).ends_with(
    "It skipped a gap that you've changed, was too big for gap 1, and went in with the quarters."
  )
  expect story.remedy(shown) == "Widen gap 1 to over 26 mm."
  expect story.remedy([]) == "Widen a gap that you've changed to over 26 mm."
}

// The dime gets in, and the penny drops to the floor while the quarter is still rolling.
test "the story is of the first coin to end astray, and not the first out of the pig" {
  scene = Scene {
    purse: [:dime, :quarter, :penny],
    pig_x: 150,
    jars: [Jar { kind: :dime, left: 200, right: 330 }],
  }

  rails = [line(120, 290, 230, 305), line(256, 309, 400, 329), line(440, 335, 850, 345)]
  var recording = Recording(scene, rails, gaps.find(rails, []))
  recording.finish()
  expect recording.trial.coins[0].fate == :jar(:dime)
  story = first_astray(recording) else panic("two go astray")
  expect story.landing.coin == 2
  expect story.told(numbered(recording.gaps))
    .ends_with("was too big for gap 1, went through gap 2, and fell on the floor.")
}
