const goal = Error { flow: 1e-12, value: 1e-12 }

// Each node is linked to every other, and to the ground.
fn complete(ground: Size) -> System {
  var edges = List<Edge>()
  for to in 0..=ground {
    for from in 0..to { edges.push(Edge { from, to, conductance: 1.0 }) }
  }

  System(ground, edges)
}

fn at_first_node(flow: F64, ground: Size) -> List<F64> {
  List.filled_by(ground + 1, node => if node == 0 { flow } else { 0.0 })
}

test "a triangle needs no iterations" {
  answer = complete(2).solve([3.0, 0.0, 0.0], goal, 100)
  expect answer == Answer { values: [2.0, 1.0, 0.0], iterations: 0 }
}

test "a complete network is solved by iterating, whatever the unit of flow" {
  unit = each(1.0, 1e-200, 1e200)
  scaled_goal = Error { flow: goal.flow * unit, value: goal.value * unit }
  answer = complete(39).solve(at_first_node(40.0 * unit, 39), scaled_goal, 100)
  expect 0 < answer.iterations <= 30
  expect (answer.values[0] / unit).is_near(2.0, 1e-11)
  expect answer.values[1..39].all(value => (value / unit).is_near(1.0, 1e-11))
}

test "it stops at the limit on iterations" {
  expect complete(39).solve(at_first_node(1.0, 39), goal, 3).iterations == 3
}

test "an estimate is of the right size" {
  expect 1.0 < complete(39).estimate(at_first_node(40.0, 39))[0] < 4.0
}

fn idle_steps_after(steps: Int, error_at: fn(Int) -> Error) -> Size {
  var headway = Headway()
  for step in 0..steps { headway.record(error_at(step), goal) }
  headway.idle_steps
}

test "small falls add up to headway, in either part of the error" {
  expect idle_steps_after(500, step => Error { flow: 0.99.powi(step), value: 1.0 }) <= 10
  expect idle_steps_after(500, step => Error { flow: 1.0, value: 0.99.powi(step) }) <= 10
}

test "it's no headway to swing, to level off, or to improve what's already good enough" {
  expect idle_steps_after(500, step => Error { flow: F64(1 + step % 2), value: F64.nan() }) == 499
  expect idle_steps_after(500, step => Error { flow: 1.0 + 0.5.powi(step), value: 1.0 }) > 490
  expect idle_steps_after(500, step => Error { flow: 1.0, value: 0.5.powi(step) }) == 460
}
