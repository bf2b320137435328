// Puts a plan into words.

import ./dependence { Dependence }
import ./grid { Grid }
import ./plan { Plan, RejectedTile }

// `counters` names the loops in the order that they were written.
internal fn explain(plan: Plan, counters: [Text], grids: [Grid]) -> Text {
  var lines: List<Text> = [order_sentence(plan, counters), tile_sentence(plan)]
  for rejected in plan.rejected {
    lines.push("Rejected the order {rejected.order.join(", ")} ({scoring(rejected.score)}):")
    lines.append(reason(rejected.dependence, counters))
    lines.push("  {consequence(rejected.dependence, counters, rejected.order)}")
  }

  if plan.rejected_tile is some(rejected) {
    lines.push("Rejected tiles of {tile_text(rejected.tile, plan.order)}:")
    lines.append(reason(rejected.dependence, counters))
    lines.push("  {tile_consequence(rejected)}")
  }

  for name in single_cells_shown(plan, grids) {
    lines.push(
      "If {name} only holds a value within an iteration, or a highest or lowest value,"
        + " make it a temporary or a peak."
    )
  }

  lines.join("\n")
}

// Returns the grids with no extents that the rejections blame, in the order first shown. An access
// to one has no subscripts, so it's spelled as the grid's name.
fn single_cells_shown(plan: Plan, grids: [Grid]) -> List<Text> {
  var shown = Set.of(plan.rejected.map(rejected => rejected.dependence.source))
  if plan.rejected_tile is some(rejected) { shown.add(rejected.dependence.source) }
  shown.keys().filter(access => grids.any(grid => grid.extents.is_empty() and grid.name == access))
}

fn order_sentence(plan: Plan, counters: [Text]) -> Text {
  if counters.is_empty() { return "There are no loops to order." }

  chosen = "{plan.order.join(", ")} ({scoring(plan.score)})"
  if plan.order == counters { return "Kept the order {chosen}." }
  "Chose the order {chosen} over {counters.join(", ")} ({scoring(plan.written_score)})."
}

fn scoring(score: i128) -> Text {
  "stride score {Int.of(score).map(n => n.with_commas()) else "{score}"}"
}

fn tile_sentence(plan: Plan) -> Text {
  tile = plan.tile else return "No legal tiles were found that would save cache misses."
  "Cut into tiles of {tile_text(tile, plan.order)}."
}

fn tile_text(tile: [Size], order: [Text]) -> Text {
  List.filled_by(tile.size, i => "{tile[i]} {order[i]}").join(" by ")
}

fn reason(dependence: Dependence, counters: [Text]) -> List<Text> {
  (first, second) = match dependence.hazard {
    :read_after_write => ("writes", "reads")
    :write_after_read => ("reads", "overwrites")
    :write_after_write => ("writes", "overwrites")
  }

  if dependence.example is some(example) {
    return [
      "  Iteration {iteration(example.earlier, counters)} {first} {dependence.source},",
      "  and then {iteration(example.later, counters)} {second} that cell as {dependence.sink}.",
    ]
  }

  moves = List.filled_by(counters.size, i => "{counters[i]} {dependence.directions[i].name}")
  [
    "  One iteration {first} {dependence.source}, and a later one ({moves.join(", ")})",
    "  {second} {dependence.sink}. It couldn't be proved that those are never the same cell.",
  ]
}

fn iteration(values: [Int], counters: [Text]) -> Text {
  "({List.filled_by(values.size, i => "{counters[i]}={values[i]}").join(", ")})"
}

fn consequence(dependence: Dependence, counters: [Text], order: [Text]) -> Text {
  outermost = order.first_where(name => {
    counters.find(name) is some(i) and dependence.directions[i] is not :same
  }) else panic("a dependence joins two different iterations")

  "The second has a lower {outermost}, so this order would run it first."
}

fn tile_consequence(rejected: RejectedTile) -> Text {
  if rejected.reversed is none {
    "Only their directions were tested, so these tiles weren't proved to keep them in order."
  } else {
    "A tile's edge between two such iterations could reverse them."
  }
}
