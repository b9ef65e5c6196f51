// Makes up edits, for the records of formulas.tests.

import random { Rng }
import standing { Change }
import ./formulas { collection, pick, random_point, words }
import ./plain { Point, Side }

// A change that a test can look inside. One with no point is a removal.
pub data Step { side: Side, id: Text, point: Point? }

const mostly_single: List<Int> = [0, 1, 1, 1, 1, 1, 2, 2, 3, 8]

// The steps of one edit, whose size is one of these.
pub fn random_steps(edit rng: Rng, sizes: [Int] = mostly_single) -> List<Step> {
  List.filled_by(pick(edit rng, sizes), _ => {
    point = random_point(edit rng)
    Step {
      side: pick(edit rng, Side.all),
      id: pick(edit rng, words),
      point: if rng.below(4) == 0 { none } else { point },
    }
  })
}

pub fn changes_of(steps: [Step]) -> List<Change<Point>> {
  steps.map(step => match step.point {
    some(point) => collection(step.side).put(step.id, point)
    none => collection(step.side).remove(step.id)
  })
}

pub fn random_changes(edit rng: Rng, sizes: [Int] = mostly_single) -> List<Change<Point>> {
  changes_of(random_steps(edit rng, sizes))
}
