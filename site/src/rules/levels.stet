import random
import ./currency { Kind }
import ./grid { Segment, line }
import ./scene { Jar, Scene }

pub data Level {
  id: Text,  // Saved games refer to a level by this, so it mustn't change.
  title: Text,
  brief: Text,
  scene: Scene,
  ink: Size,
  par: Size,  // The most ink that earns the third star.
  solution: List<Segment>,
} where scene.has_clear_slot()

pub const all: List<Level> = [
  first_roll, mind_the_gap, small_change, easy_does_it, wandering_pig,
  piggy_in_the_middle, running_dry, leap_of_faith, whole_hog,
]

const first_roll = Level {
  id: "first-roll",
  title: "First roll",
  brief: "Drag across the paper to draw a slope, from under the pig to the jar. "
    + "Then shake the pig.",
  scene: Scene { purse: mixed([(:quarter, 4)]), pig_x: 240, jars: [jar(:quarter, 540, 720)] },
  ink: 600,
  par: 340,
  solution: [line(210, 290, 530, 350)],
}

const mind_the_gap = Level {
  id: "mind-the-gap",
  title: "Mind the gap",
  brief: "Draw one gentle slope, "
    + "then use Cut to open a gap that's wider than a dime and narrower than a quarter.",
  scene: Scene {
    purse: mixed([(:dime, 5), (:quarter, 4)]),
    pig_x: 150,
    jars: [jar(:dime, 290, 440), jar(:quarter, 600, 760)],
  },
  ink: 700,
  par: 480,
  solution: [line(120, 290, 350, 322), line(380, 326, 600, 357)],
}

const small_change = Level {
  id: "small-change",
  title: "Small change",
  brief: "Three sizes need two gaps. "
    + "Let the smallest coins out first, and watch where their speed carries them.",
  scene: Scene {
    purse: mixed([(:dime, 4), (:penny, 4), (:nickel, 4)]),
    pig_x: 770,
    jars: [jar(:nickel, 90, 230), jar(:penny, 290, 430), jar(:dime, 490, 630)],
  },
  ink: 750,
  par: 530,
  solution: [line(800, 300, 600, 328), line(572, 332, 400, 356), line(365, 361, 240, 378)],
}

const easy_does_it = Level {
  id: "easy-does-it",
  title: "Easy does it",
  brief: "The brass chute is steep, and fast coins skip gaps. Slow them down before you sort them.",
  scene: Scene {
    purse: mixed([(:dime, 5), (:penny, 5)]),
    pig_x: 110,
    jars: [jar(:dime, 480, 620), jar(:penny, 660, 800)],
    bars: [line(70, 145, 330, 330)],
  },
  ink: 450,
  par: 310,
  solution: [line(330, 330, 520, 337), line(548, 341, 650, 355)],
}

const wandering_pig = Level {
  id: "wandering-pig",
  title: "The wandering pig",
  brief: "This pig won't keep still. "
    + "Gather its coins wherever they fall, and then turn them round.",
  scene: Scene {
    purse: mixed([(:penny, 5), (:nickel, 4), (:quarter, 4)]),
    pig_x: 200,
    pig_travel: 420,
    jars: [jar(:quarter, 100, 250), jar(:nickel, 310, 460), jar(:penny, 520, 670)],
  },
  ink: 1400,
  par: 1050,
  solution: [
    line(175, 182, 662, 244), line(831, 312, 643, 353), line(607, 356, 409, 390),
    line(366, 395, 245, 412),
  ],
}

const piggy_in_the_middle = Level {
  id: "piggy-in-the-middle",
  title: "Piggy in the middle",
  brief: "There's a jar on either side, and one below. "
    + "A coin that has dropped through one gap can meet another.",
  scene: Scene {
    purse: mixed([(:dime, 4), (:nickel, 4), (:dollar, 4)]),
    pig_x: 450,
    jars: [jar(:nickel, 120, 270), jar(:dime, 375, 525), jar(:dollar, 700, 860)],
  },
  ink: 850,
  par: 570,
  solution: [
    line(432, 186, 540, 207), line(586, 214, 673, 229), line(643, 313, 478, 348),
    line(452, 346, 280, 382),
  ],
}

const running_dry = Level {
  id: "running-dry",
  title: "Running dry",
  brief: "There isn't enough ink to reach. Let the coins fly part of the way.",
  scene: Scene {
    purse: mixed([(:dime, 4), (:dollar, 4)]),
    pig_x: 740,
    jars: [jar(:dollar, 250, 410), jar(:dime, 490, 640)],
  },
  ink: 260,
  par: 200,
  solution: [line(755, 170, 660, 200), line(598, 286, 582, 288), line(535, 309, 467, 323)],
}

const leap_of_faith = Level {
  id: "leap-of-faith",
  title: "Leap of faith",
  brief: "The pennies drop first, but their jar comes last. "
    + "For once, you want them fast enough to skip a gap.",
  scene: Scene {
    purse: mixed([(:penny, 5), (:quarter, 4)]),
    pig_x: 170,
    jars: [jar(:quarter, 400, 540), jar(:penny, 640, 780)],
    bars: [line(500, 150, 500, 290)],
  },
  ink: 850,
  par: 620,
  solution: [
    line(143, 168, 226, 185), line(262, 190, 420, 203), line(230, 230, 390, 338),
    line(390, 338, 428, 341), line(504, 428, 621, 458),
  ],
}

const whole_hog = Level {
  id: "whole-hog",
  title: "The whole hog",
  brief: "Five sizes and five jars, and two of the jars have changed places. Sort every last cent.",
  scene: Scene {
    purse: mixed([(:dime, 4), (:penny, 4), (:nickel, 4), (:quarter, 4), (:dollar, 3)]),
    pig_x: 100,
    jars: [
      jar(:penny, 40, 190), jar(:dime, 205, 355), jar(:nickel, 370, 520), jar(:quarter, 535, 685),
      jar(:dollar, 700, 860),
    ],
  },
  ink: 1100,
  par: 690,
  solution: [
    line(79, 212, 300, 252), line(337, 261, 435, 277), line(478, 280, 590, 293),
    line(648, 304, 707, 312), line(364, 361, 287, 375), line(262, 380, 184, 399),
  ],
}

fn jar(kind: Kind, left: F64, right: F64) -> Jar { Jar { kind, left, right } }

// Shuffles so many coins of each kind, in the same way every time.
fn mixed(counts: [(Kind, Size)]) -> List<Kind> {
  var purse = counts.flat_map(((kind, count)) => List.filled(count, kind))
  var shuffler = random.new(7)
  shuffler.shuffle(edit purse)
  purse
}
