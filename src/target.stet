// Compares the particles that a route ends in with the final ones that the analyst asked for.
part proofs/target

// A lookalike holds the particle that would have to go undetected.
pub type Verdict = exact | lookalike(Int) | other

pub fn judge(ends: [Int], final: [Int]) -> Verdict {
  claim if result is :exact { is_same(ends, final) }
  claim if result is :lookalike(undetected) { is_same(ends, final + [undetected]) }
  claim (result is :other) == not is_of_interest(ends, final)

  var left = copy ends
  for done, particle in final {
    invariant every kind: Int {
      ends.count_of(kind) == final[..done].count_of(kind) + left.count_of(kind)
    }

    invariant ends.size == done + left.size

    at = left.find(particle) else return :other

    _ = left.remove(at)
  }

  match left {
    [] => :exact
    [undetected] => :lookalike(undetected)
    else => :other
  }
}

// The same particles, each as many times, in any order.
pub spec fn is_same(a: [Int], b: [Int]) -> Bool {
  every kind: Int { a.count_of(kind) == b.count_of(kind) }
}

// All of the final particles are there, with at most one more.
pub spec fn is_of_interest(ends: [Int], final: [Int]) -> Bool {
  ends.size <= final.size + 1
    and every kind in final { final.count_of(kind) <= ends.count_of(kind) }
}

// There are two particles here beyond the final ones, of one kind or of two.
pub spec fn has_two_spare(settled: [Int], final: [Int]) -> Bool {
  any first in settled {
    any second in settled { are_spare(first, second, settled, final) }
  }
}

spec fn are_spare(first: Int, second: Int, ends: [Int], final: [Int]) -> Bool {
  ends.count_of(first) > final.count_of(first) + Int(first == second)
    and ends.count_of(second) > final.count_of(second)
}

// Whether a route can be neither a match nor a lookalike, however it goes on. It will have at
// least `end_count` visible ends, and `settled` are those that it has already.
pub fn is_out_of_reach(end_count: Int, settled: [Int], final: [Int]) -> Bool {
  claim result == (end_count > final.size + 1 or has_two_spare(settled, final))

  // No match or lookalike is given up on: none has room for these settled particles.
  claim every undetected: Int {
    if result and end_count <= final.size + 1 {
      any kind in settled {
        settled.count_of(kind) > (final + [undetected]).count_of(kind)
      }
    }
  }

  if end_count > final.size + 1 { return true }

  var spare: Int? = none
  for done, particle in settled {
    invariant if spare is some(first) {
      settled.has(first) and settled.count_of(first) == final.count_of(first) + 1
    }

    invariant every each in settled[..done] {
      settled.count_of(each) <= final.count_of(each) or spare == each
    }

    surplus = settled.count(each => each == particle) - final.count(each => each == particle)
    if surplus <= 0 { continue }
    if surplus > 1 or (spare is some(first) and first != particle) { return true }
    spare = particle
  }

  false
}
