import ./helpers { layout_of }

// Has a word for each step that does something. A * means that offsets are told apart there.
fn outline_of(source: Str) -> Text {
  plan = Plan(layout_of(source), most_bytes: 1000)
  words = plan.steps.filter_map(step => {
    word: Text = match step.action {
      :number(_, _, _) => "number"
      :run(run) => "run({run.sizes})"
      :pin(lane, _) => "pin({lane})"
      :repeat(round) => if round.limit is none { "repeat" } else { "limited" }
      :check(_) => "check"
      :add(_, _) => "add"
      :set(_, _)
        | :move(_)
        | :count(_, _)
        | :guess(_, _, _)
        | :forecast(_, _)
        | :branch(_, _)
        | :meet
        | :pass
        | :finish => return none
    }

    some(if step.is_offset_key { word + "*" } else { word })
  })

  words.join(" ")
}

test outline_of {
  `u8 n; bytes x until 0`                         => "number run(ignored) number"
  `u8 n; bytes x until 0; check here - 1 == n`    => "number run(summed) number pin(0)"
  `bytes x until 0; check here % 2 == 0`          => "run(told_apart)* number* check*"
  `u8 n; repeat until here + n {; u8 a; }`        => "number* limited number pin(0)"
  `let n = 0; repeat {; u8 a; set n = a; }; at n` => "repeat number pin(0)"
  `repeat 2 {; u8 n; repeat n {; u8 a; }; }`      => "add repeat number add repeat number pin(1) pin(2)"
}

test "every way into a series goes through its forecast, and no way within it does" {
  before =
    each("", "u8 a", `u8 a; if a > 1 {; u8 b; }`, `repeat {; u8 a; }`, `u8 a; repeat a {; u8 b; }`)
  series = each("bytes x 2; bytes y 3", `repeat 2 {; bytes x 2; }`)
  plan = Plan(layout_of("{before}; {series}"), most_bytes: 1000)
  var waiting: List<(Int, Bool)> = [(plan.first_step, false)], seen = Set<(Int, Bool)>()
  while waiting.pop() is some((at, has_forecast)) {
    if not seen.add((at, has_forecast)) { continue }
    step = plan.steps[at]
    expect (step.goal is not none) == has_forecast
    if step.action is :run(_) { expect has_forecast }
    for next in step.successors() {
      waiting.push((next, has_forecast or step.action is :forecast(_, _)))
    }
  }

  expect Set.of(plan.steps.map(step => step.label)).size == plan.steps.size
}
