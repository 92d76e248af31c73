// Lemmas about unwanted particles.
part of target

// More particles don't make up for two unwanted ones.
pub proof fn unwanted_stay(settled: [Int], ends: [Int], wanted: [Int]) {
  require every kind in settled { settled.count_of(kind) <= ends.count_of(kind) }
  claim if has_two_unwanted(settled, wanted) {
    has_two_unwanted(ends, wanted) and not is_of_interest(ends, wanted)
  }

  prove every first in settled {
    every second in settled {
      if are_unwanted(first, second, settled, wanted) {
        has_two_unwanted(ends, wanted) and not is_of_interest(ends, wanted)
      }
    }
  } by {
    two_are_too_many(first, second, ends, wanted)
  }
}

proof fn two_are_too_many(first: Int, second: Int, ends: [Int], wanted: [Int]) {
  require are_unwanted(first, second, ends, wanted)
  claim has_two_unwanted(ends, wanted) and not is_of_interest(ends, wanted)

  if is_of_interest(ends, wanted) {
    more = wanted + [first, second]

    fits_in(more, ends)
  }
}

pub proof fn fits_in<T: Exact>(part: [T], whole: [T]) {
  require every kind in part { part.count_of(kind) <= whole.count_of(kind) }
  claim part.size <= whole.size

  if part.size > 0 and whole.find_where(each => identical(each, part[part.size - 1])) is some(at) {
    fits_in(part[..part.size - 1], whole.without(at))
  }
}
