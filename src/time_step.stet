// How a field moves on in time: by forward Euler for a first derivative, and by leapfrog for a
// second one.
import ./fraction { Fraction }
import ./stencil { Count, Stencil }

// The time levels that a step involves, by their offsets.
pub table Level | offset: Int {
  previous      | -1
  current       | 0
  next          | 1
}

pub data LevelWeight { level: Level, weight: Fraction }

// The field's next value is the weighted sum of its `known` levels, plus dt^order times the right
// side. That's the stencil, solved for its last point.
pub data TimeStep { stencil: Stencil, known: List<LevelWeight> }

pub fn TimeStep.new(order: Count) -> TimeStep {
  require order <= 2

  stencil = Stencil(order, 1 - order, order + 1)
  weights = stencil.weights()
  if not weights[order].is_one() {
    panic("a plain difference gives its last point the weight 1")
  }

  known = [Level.current, Level.previous][..order].map(level => LevelWeight {
    level,
    weight: weights[level.offset - stencil.first].negated(),
  })

  TimeStep { stencil, known }
}

test "the steps are Euler's and leapfrog" {
  expect TimeStep(1).known.map(it => "{it.weight} {it.level.name}") == ["1 current"]
  expect TimeStep(2).known.map(it => "{it.weight} {it.level.name}") == ["2 current", "-1 previous"]
}
