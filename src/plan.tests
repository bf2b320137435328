import ./grid { Grid }
import ./value { Value }

// A plan blames the first grid that it can, so this changes a rejection to get a second.
test "each grid with no extents gets its advice once, in the order first shown" {
  var nest = Nest(), subscripts = ["x", "y", "z"].map(name => nest.add_loop(name, 0, 9))
  nest.assign(Grid("sea", [9, 9, 9]), subscripts.reversed(), Value.constant(1.0))
  for name in ["p", "q"] { nest.assign(Grid(name, []), [], Value.constant(1.0)) }

  var plan = Plan(nest, Cache())
  expect plan.rejected.size == 5 and plan.rejected.all(each => each.dependence.source == "p")
  for i in [0, 2] {
    plan.rejected[i].dependence = Dependence {
      ..plan.rejected[i].dependence,
      source: "q",
      sink: "q",
    }
  }

  text = plan.explanation()
  expect text.lines().last_items(2).map(line => line.first_bytes(4)) == ["If q", "If p"]
  expect text.count("If ") == 2
}
