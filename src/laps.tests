import random
import ./helpers { layout_of }
import ./interviews { Shape }
import ./plans { Plan }

// That laps change no answer is tested in sweep.tests.
test "every shape of interview whose texts have lengths is read in laps" (seed: u64, shape: Shape) {
  var rng = random.new(seed)
  plan = Plan(layout_of(shape.layout(edit rng)), most_bytes: 1000)
  expect plan.steps.count(step => step.lap is not none) == Int(shape != :terminated)
}
