import random
import ./coins { Kind }
import ./grid { Segment, line }
import ./scene { Jar, Scene }

pub data Level {
  id: Text,  // Saved games refer to a level by this, so it mustn't change.
  title: Text,
  brief: Text,
  scene: Scene,
  ink: Size,
  par: Size,  // The most ink that earns the third star.
  solution: List<Segment>,
}

pub const all: List<Level> = [first_roll, mind_the_gap]

const first_roll = Level {
  id: "first-roll",
  title: "First roll",
  brief: "Drag across the paper to draw a slope, from under the pig to the jar. Then shake the pig.",
  scene: Scene { purse: mixed([(:quarter, 4)]), pig_x: 240, jars: [jar(:quarter, 540, 720)] },
  ink: 600,
  par: 340,
  solution: [line(210, 290, 530, 350)],
}

const mind_the_gap = Level {
  id: "mind-the-gap",
  title: "Mind the gap",
  brief: "Draw one gentle slope, then use Cut to open a gap that's wider than a dime and narrower than a quarter.",
  scene: Scene {
    purse: mixed([(:dime, 5), (:quarter, 4)]),
    pig_x: 150,
    jars: [jar(:dime, 330, 490), jar(:quarter, 610, 790)],
  },
  ink: 700,
  par: 480,
  solution: [line(120, 290, 350, 322), line(380, 326, 600, 357)],
}

fn jar(kind: Kind, left: F64, right: F64) -> Jar { Jar { kind, left, right } }

// Shuffles so many coins of each kind, in the same way every time.
fn mixed(counts: [(Kind, Size)]) -> List<Kind> {
  var purse = counts.flat_map(((kind, count)) => List.filled(count, kind))
  var shuffler = random.new(7)
  shuffler.shuffle(edit purse)
  purse
}
