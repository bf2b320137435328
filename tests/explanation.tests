import loopnest { Cache, Grid, Nest, Plan, Sum, Value }
import ./model { random_sketch }
import ./samples { matrix_product, sweep }
import /test/support/heights { height_sweep }

test "a rejection names two iterations that would be reversed" {
  expect Plan(sweep(1000, 1, -1), Cache(32 * 1024)).explanation() == """
    Kept the order x, y (stride score 27,862,162).
    No legal tiles were found that would save cache misses.
    Rejected the order y, x (stride score 2,017,928):
      Iteration (x=1, y=2) writes sea[y][x],
      and then (x=2, y=1) reads that cell as sea[y + 1][x - 1].
      The second has a lower y, so this order would run it first.
    Rejected tiles of 128 x by 16 y:
      Iteration (x=1, y=2) writes sea[y][x],
      and then (x=2, y=1) reads that cell as sea[y + 1][x - 1].
      A tile's edge between two such iterations could reverse them.
    """
}

test "tiles aren't blamed for two iterations that are too far apart to share one" {
  sea = Grid("sea", [1001, 2000])
  var nest = Nest()
  x = nest.add_loop("x", 0, 1000)
  y = nest.add_loop("y", 0, 1000)
  nest.assign(sea, [y, x.shift(500)], sea.at([y.shift(1), x]))
  expect Plan(nest, Cache(4096)).explanation().lines().last_items(4).join("\n") == """
    Rejected tiles of 64 x by 2 y:
      Iteration (x=0, y=1) writes sea[y][x + 500],
      and then (x=500, y=0) reads that cell as sea[y + 1][x].
      Only their directions were tested, so these tiles weren't proved to keep them in order.
    """
}

const unproved =
  "Only their directions were tested, so these tiles weren't proved to keep them in order."

test "tiles aren't blamed for making a grid symmetric, since they reverse nothing there" {
  a = Grid("a", [4320, 4320])
  var nest = Nest()
  y = nest.add_loop("y", 0, 4320)
  x = nest.add_loop("x", 0, 4320)
  nest.assign(a, [y, x], a.at([x, y]))
  plan = Plan(nest, Cache())
  text = plan.explanation()
  expect plan.tile is none and text.contains("Rejected tiles of 64 y by 128 x:")
  expect text.ends_with(unproved) and not text.contains("could reverse")
}

test "tiles aren't blamed for a dependence that's only assumed" {
  s = Grid("s", [9_331_200])
  var nest = Nest()
  x = nest.add_loop("x", 0, 2160)
  y = nest.add_loop("y", 0, 2160)
  mirrored = Sum.fixed(2159).minus(y).times(4320).plus(x).shift(2160)
  nest.assign(s, [y.times(4320).plus(x)], s.at([mirrored]))
  text = Plan(nest, Cache()).explanation()
  expect text.ends_with(unproved) and not text.contains("could reverse")
}

test "tiles are blamed if they'd run an iteration before the one that it needs" {
  (a, b) = (Grid("a", [4320, 4320]), Grid("b", [4320, 4320]))
  var nest = Nest()
  y = nest.add_loop("y", 1, 4320)
  x = nest.add_loop("x", 0, 4319)
  nest.assign(a, [y, x], a.at([y.shift(-1), x.shift(1)]).plus(b.at([x, y])))
  plan = Plan(nest, Cache())
  text = plan.explanation()
  expect plan.tile is none and text.contains("Rejected tiles of 128 y by 64 x:")
  expect text.ends_with("A tile's edge between two such iterations could reverse them.")
}

test "tiles are blamed even if another grid's name is spelled like the access" {
  sea = Grid("sea", [1000, 1000])
  var nest = Nest()
  x = nest.add_loop("x", 1, 999)
  y = nest.add_loop("y", 1, 999)
  twin = Grid("sea[y + 1][x - 1]", []).at([])
  nest.assign(sea, [y, x], twin.plus(sea.at([y.shift(1), x.shift(-1)])))
  expect Plan(nest, Cache(32 * 1024)).explanation().contains("could reverse them")
}

test "a swap is reported with both scores, and the tile" {
  expect Plan(matrix_product(1000), Cache(32 * 1024)).explanation() == """
    Chose the order i, k, j (stride score 3,012,026,958) over i, j, k (stride score 14,988,038,958).
    Cut into tiles of 32 i by 32 k by 32 j.
    """
}

test "every rejected order is explained, and a doubt is never given as a fact" {
  cache = each(Cache(), Cache(4096))
  var all_doubts = 0
  for seed in 0..300 {
    plan = Plan(random_sketch(u64(seed), 3, 10_000).build(), cache)
    text = plan.explanation()
    expect plan.rejected.all(each => text.contains("Rejected the order {each.order.join(", ")} ("))

    var doubts = plan.rejected.count(each => each.dependence.example is none)
    if plan.rejected_tile is some(each) and each.dependence.example is none {
      doubts += 1
      expect not text.contains("could reverse")
    }

    expect text.count("It couldn't be proved that those are never the same cell.") == doubts
    all_doubts += doubts
  }

  expect all_doubts > 0
}

test "a nest with no loops has no order to explain" {
  expect Plan(Nest(), Cache()).explanation().lines()[0] == "There are no loops to order."
}

fn advice(grid: Str) -> Text {
  "If {grid} only holds a value within an iteration, or a highest or lowest value, make it a"
    + " temporary or a peak."
}

fn outflow_in(q: Grid, subscripts: [Sum]) -> Plan {
  nest = height_sweep((edit nest, outflow) => {
    nest.assign(q, subscripts, outflow)
    q.at(subscripts)
  })

  Plan(nest, Cache())
}

test "a grid with no extents that pins the loops gets one line of advice, at the end" {
  plan = outflow_in(Grid("q", []), [])
  text = plan.explanation()
  expect plan.order == ["x", "y"] and plan.rejected.map(each => each.dependence.source) == ["q"]
  expect plan.rejected_tile is some(rejected) and rejected.dependence.source == "q"
  expect text.ends_with("\n{advice("q")}") and text.count("If ") == 1
}

test "there's no advice for a grid that has extents, or whose dependence isn't shown" {
  expect not outflow_in(Grid("q", [1]), [Sum.fixed(0)]).explanation().contains("If ")

  var nest = sweep(1000, 1, -1)
  nest.assign(Grid("q", []), [], Value.constant(1.0))
  plan = Plan(nest, Cache())
  expect plan.dependences.any(each => each.source == "q")
  expect not plan.explanation().contains("If ")
}

// Reads the text itself, in which a grid with no extents is a "g" and a digit with no "[" after it.
fn single_cells_in(text: Str) -> List<Text> {
  var names = List<Text>()
  for line in text.lines().filter(line => line.starts_with("  ")) {
    for word in line.words().map(word => word.trim_chars(ascii_set(",."))) {
      if word.size == 2 and word[0] == 'g' { names.push_unique(word) }
    }
  }

  names
}

test "random nests end with advice on just the single cells that they show" {
  var advised = 0
  for seed in 0..600 {
    text = Plan(random_sketch(u64(seed), 3, 300).build(), Cache(4096)).explanation()
    expected = single_cells_in(text).map(name => advice(name))
    expect text.ends_with(expected.join("\n")) and text.count("If ") == expected.size
    advised += Int(not expected.is_empty())
  }

  expect advised >= 10
}
