// Lemmas about spare particles, which are those beyond the final ones.
part of target

// More particles don't make up for two spare ones.
pub proof fn spares_stay(settled: [Int], ends: [Int], final: [Int]) {
  require every kind in settled { settled.count_of(kind) <= ends.count_of(kind) }
  claim if has_two_spare(settled, final) {
    has_two_spare(ends, final) and not is_of_interest(ends, final)
  }

  prove every first in settled {
    every second in settled {
      if are_spare(first, second, settled, final) {
        has_two_spare(ends, final) and not is_of_interest(ends, final)
      }
    }
  } by {
    two_are_too_many(first, second, ends, final)
  }
}

proof fn two_are_too_many(first: Int, second: Int, ends: [Int], final: [Int]) {
  require are_spare(first, second, ends, final)
  claim has_two_spare(ends, final) and not is_of_interest(ends, final)

  if is_of_interest(ends, final) {
    more = final + [first, second]

    fits_in(more, ends)
  }
}

pub proof fn fits_in<T: Exact>(part: [T], whole: [T]) {
  require every kind in part { part.count_of(kind) <= whole.count_of(kind) }
  claim part.size <= whole.size

  if part.size > 0 and whole.find_where(each => identical(each, part[part.size - 1])) is some(at) {
    fits_in(part[..part.size - 1], whole.without(at))
  }
}
