// Chooses the order of the loops, by scoring every one.

import ./dependence { Dependence }
import ./legality { find_broken, keeps_all }
import ./schedule { untiled }
import ./stride { Stride, score }

// An order lists the loops from the outermost in. `refused` has the best score first.
internal data Choice { order: List<Size>, refused: List<Refusal> }

// An order that scores better than the chosen one, and the index of a dependence that it breaks.
internal data Refusal { order: List<Size>, score: i128, dependence: Size }

internal fn written_order(loops: Size) -> List<Size> { List.filled_by(loops, i => Size(i)) }

// Of orders with equal scores, the first wins, so loops aren't moved for nothing.
internal fn choose_order(loops: [Stride], dependences: [Dependence]) -> Choice {
  claim result.order == written_order(loops.size) or keeps_all(untiled(result.order), dependences)

  // The written order needs no test, since it's what defines the dependences.
  var best = written_order(loops.size), best_score = score(best, loops), refused = List<Refusal>()
  for order in permutations(written_order(loops.size)) {
    invariant best == written_order(loops.size) or keeps_all(untiled(best), dependences)

    order_score = score(order, loops)
    if order_score >= best_score { continue }

    if find_broken(untiled(order), dependences) is some(dependence) {
      refused.push(Refusal { order, score: order_score, dependence })
    } else {
      (best, best_score) = (order, order_score)
    }
  }

  refused.retain(refusal => refusal.score < best_score)
  refused.sort_by(refusal => refusal.score)
  Choice { order: best, refused }
}

// Returns every arrangement of the items, in dictionary order if they're sorted.
fn permutations(items: [Size]) -> List<List<Size>> {
  claim terminates

  if items.is_empty() { return [[]] }

  var all = List<List<Size>>()
  for i, first in items {
    // allow(deep-input): a plan's max_loops limits the number of items.
    for rest in permutations(items[..i] + items[i + 1..]) { all.push([first] + rest) }
  }

  all
}
