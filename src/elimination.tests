const box: List<Span> = [Span { low: 0, high: 3 }, Span { low: 0, high: 3 }]

fn crossed(factor: Int) -> List<Constraint> {
  [
    Constraint.equation(Linear { start: 1, steps: [factor, -1] }),
    Constraint.equation(Linear { start: 1, steps: [-factor, 1] }),
  ]
}

test "equations that contradict each other give one with no variables" {
  absurd = Constraint.equation(Linear { start: 10, steps: [0, 0] })
  expect with_consequences(crossed(5), box).has(absurd)
}

test "equations that would overflow aren't combined" {
  expect with_consequences(crossed(1 << 40), box) == crossed(1 << 40)
}
