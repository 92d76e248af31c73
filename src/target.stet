// Compares the particles that a route ends in with those that the analyst wants.

// A lookalike holds the particle that would have to go undetected.
pub type Verdict = exact | lookalike(Int) | other

pub fn judge(ends: [Int], wanted: [Int]) -> Verdict {
  claim if result is :exact { is_same(ends, wanted) }
  claim if result is :lookalike(undetected) { is_same(ends, wanted + [undetected]) }
  claim if result is :other { not is_of_interest(ends, wanted) }

  var left = copy ends
  for done, particle in wanted {
    invariant every kind: Int {
      ends.count_of(kind) == wanted[..done].count_of(kind) + left.count_of(kind)
    }

    at = left.find(particle) else return :other

    _ = left.remove(at)
  }

  match left {
    [] => :exact
    [undetected] => :lookalike(undetected)
    else => :other
  }
}

// The same particles, each as many times, in any order.
pub spec fn is_same(a: [Int], b: [Int]) -> Bool {
  every kind: Int { a.count_of(kind) == b.count_of(kind) }
}

// All of the wanted particles are there, with at most one more.
spec fn is_of_interest(ends: [Int], wanted: [Int]) -> Bool {
  ends.size <= wanted.size + 1 and every kind: Int { wanted.count_of(kind) <= ends.count_of(kind) }
}

// Whether a route can be neither a match nor a lookalike, however it goes on. It has `end_count`
// ends, which decays only add to, and `settled` are those that won't decay.
pub fn is_out_of_reach(end_count: Int, settled: [Int], wanted: [Int]) -> Bool {
  // No match or lookalike is given up on: none has room for these settled particles.
  claim every undetected: Int {
    if result and end_count <= wanted.size + 1 {
      any kind in settled {
        settled.count_of(kind) > (wanted + [undetected]).count_of(kind)
      }
    }
  }

  if end_count > wanted.size + 1 { return true }

  var unwanted: Int? = none
  for particle in settled {
    invariant if unwanted is some(first) { settled.count_of(first) > wanted.count_of(first) }

    surplus = settled.count(each => each == particle) - wanted.count(each => each == particle)
    if surplus <= 0 { continue }
    if surplus > 1 or (unwanted is some(first) and first != particle) { return true }
    unwanted = particle
  }

  false
}
