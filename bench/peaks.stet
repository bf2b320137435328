// Times some sweeps with a value written inline, then with it in a temporary and its result in a
// peak, and then with a place for that peak too.

import loopnest { Cache, Grid, Machine, Plan }
import /test/support/checks { best_times }
import /test/support/heights { Flows, h, height_sweep, in_formula, in_temporary, m, n }

fn in_ms(time: Duration) -> Text { "{(time.float_seconds() * 1000.0).to_fixed(1)} ms" }

fn main() {
  (peak, place) = (Grid("peak", []), Grid("place", [2]))
  var machine = Machine([h, m, n, peak, place])
  for grid in [h, m, n] {
    for i, edit cell in machine.cells(grid) { cell = 1.0 + F64(i % 1009) / 1009.0 }
  }

  from_new_heights = Flows { across: h, down: h, side: -1 }
  for (title, flows) in [("heights", Flows {}), ("wavefront", from_new_heights)] {
    nests = [
      height_sweep(in_formula, flows: flows),
      height_sweep(in_temporary, peak, flows: flows),
      height_sweep(in_temporary, peak, place, flows),
    ]

    codes = nests.map(nest => Plan(nest, Cache()).bytecode())
    best = best_times(edit machine, codes, 30).map(time => in_ms(time))
    Console.print("{title}: {best[0]} inline, {best[1]} with both, {best[2]} with a place")
  }
}
