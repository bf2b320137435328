// Chooses the order of the loops, by scoring every one.

import ./dependence { Dependence }
import ./legality { find_broken, is_legal, keeps_all, keeps_order }
import ./schedule { is_order, untiled }
import ./stride { Stride, score }

// An order lists the loops from the outermost in. `refused` has the best score first.
internal data Choice { order: List<Size>, refused: List<Refusal> }

// An order that scores better than the chosen one, and the index of a dependence that it breaks.
internal data Refusal { order: List<Size>, score: i128, dependence: Size }

spec fn is_blocked(refusal: Refusal, dependences: [Dependence]) -> Bool {
  refusal.dependence < dependences.size
    and not keeps_order(untiled(refusal.order), dependences[refusal.dependence].directions)
}

internal fn written_order(loops: Size) -> List<Size> { List.filled_by(loops, i => Size(i)) }

// Of orders with equal scores, the first wins, so loops aren't moved for nothing.
internal fn choose_order(loops: [Stride], dependences: [Dependence]) -> Choice {
  claim result.order == written_order(loops.size) or keeps_all(untiled(result.order), dependences)
  claim is_permutation(result.order, written_order(loops.size))
    and is_order(result.order, loops.size)
  claim score(result.order, loops) <= score(written_order(loops.size), loops)

  // Every order that scores better is illegal, and is among those refused.
  claim every order: List<Size> {
    if is_permutation(order, written_order(loops.size))
        and score(order, loops) < score(result.order, loops) {
      not is_legal(untiled(order), dependences)
        and result.refused.any(refusal => refusal.order == order)
    }
  }

  // Nothing is refused for a dependence that it was proved to keep.
  claim every refusal in result.refused { is_blocked(refusal, dependences) }

  // Only orders that score better are refused, and the best comes first.
  claim every refusal in result.refused {
    is_permutation(refusal.order, written_order(loops.size))
      and refusal.score == score(refusal.order, loops)
      and refusal.score < score(result.order, loops)
  }

  claim every i in 1..result.refused.size { result.refused[i - 1].score <= result.refused[i].score }

  // The written order needs no test, since it's what defines the dependences.
  var best = written_order(loops.size), best_score = score(best, loops), refused = List<Refusal>()
  orders = permutations(written_order(loops.size))
  for i, order in orders {
    invariant is_permutation(best, written_order(loops.size)) and best_score == score(best, loops)
    invariant every refusal in refused {
      is_permutation(refusal.order, written_order(loops.size))
        and refusal.score == score(refusal.order, loops)
    }

    invariant every done in orders[..i] {
      if score(done, loops) < best_score {
        not is_legal(untiled(done), dependences) and any refusal in refused {
          refusal.order == done and refusal.score == score(done, loops)
        }
      }
    }

    order_score = score(order, loops)
    if order_score >= best_score { continue }

    if find_broken(untiled(order), dependences) is some(dependence) {
      refused.push(Refusal { order, score: order_score, dependence })
    } else {
      (best, best_score) = (order, order_score)
    }
  }

  refused.retain(refusal => refusal.score < best_score)
  refused.sort_by(refusal => refusal.score)
  proof permutation_is_order(best, written_order(loops.size))
  Choice { order: best, refused }
}

// Returns every arrangement of the items, in dictionary order if they're sorted.
fn permutations(items: [Size]) -> List<List<Size>> {
  claim terminates
  claim every order in result { is_permutation(order, items) }
  claim every order: List<Size> {
    if is_permutation(order, items) { result.has(order) }
  }

  if items.is_empty() { return [[]] }

  var all = List<List<Size>>()
  for i, first in items {
    others = items[..i] + items[i + 1..]

    // allow(deep-input): a plan's max_loops limits the number of items.
    rests = permutations(others)
    all.append(rests.map(rest => [first] + rest))
    prove every order: List<Size> {
      if is_permutation(order, items) and order[0] == first { all.has(order) }
    } by {
      prove rests.has(order[1..])
    }
  }

  all
}

proof fn permutation_is_order(order: [Size], written: [Size]) {
  require is_permutation(order, written), every i, counter in written { counter == i }
  claim is_order(order, written.size)
}
