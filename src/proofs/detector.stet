// Why the formula for what's seen gives the true chance.
part of detector

// The visible ends are the final particles, and any undetected one.
spec fn Detector.looks_like(self, ends: [Int], final: [Int], undetected: Int?) -> Bool {
  (every kind in final { Int.min_value() <= kind <= Int.max_value() })
    and (if undetected is some(lost) { ends.has(lost) })
    and every kind: Int {
      final.count_of(kind) + Int(undetected == kind)
        == if @units(kind) == 0 { 0 } else { ends.count_of(kind) }
    }
}

spec fn Detector.all_detected(self, particles: [Int]) -> Int {
  decreases particles.size

  last = particles.last() else return 1
  @all_detected(particles[..particles.size - 1]) * @units(last)
}

spec fn Detector.loss(self, final: [Int], undetected: Int?) -> Int {
  lost = undetected else return certainty
  (certainty - @units(lost)) * (final.count_of(lost) + 1)
}

proof fn detected_without(detector: Detector, particles: [Int], at: Int) {
  require 0 <= at < particles.size
  decreases particles.size
  claim detector.all_detected(particles)
    == detector.all_detected(particles.without(at)) * detector.units(particles[at])

  last = particles.size - 1
  if at == last { return }
  detected_without(detector, particles[..last], at)
}

proof fn too_few_are_never_seen(detector: Detector, ends: [Int], final: [Int], kind: Int) {
  require ends.count_of(kind) < final.count_of(kind)
  decreases ends.size
  claim detector.chance_to_see(ends, final) == 0

  last = ends.last() else return
  too_few_are_never_seen(detector, ends[..ends.size - 1], final, kind)
  at = final.find_where(each => each == last) else return
  too_few_are_never_seen(detector, ends[..ends.size - 1], final.without(at), kind)
}

proof fn at_most_certain(detector: Detector, ends: [Int], final: [Int]) {
  decreases ends.size
  claim 0 <= detector.chance_to_see(ends, final) <= power(certainty, ends.size)

  last = ends.last() else return
  others = ends[..ends.size - 1]
  most = power(certainty, others.size)
  at_most_certain(detector, others, final)
  mul_monotonic(detector.chance_to_see(others, final), most, certainty - detector.units(last))
  at = final.find_where(each => each == last) else return
  at_most_certain(detector, others, final.without(at))
}

// Both sides have the same denominator.
spec fn Detector.has_formula(self, ends: [Int], final: [Int], undetected: Int?) -> Bool {
  @chance_to_see(ends, final) * power(certainty, final.size + 1)
    == @loss(final, undetected) * @all_detected(final) * power(certainty, ends.size)
}

proof fn formula_holds(detector: Detector, ends: [Int], final: [Int], undetected: Int?) {
  require detector.looks_like(ends, final, undetected)
  decreases ends.size
  claim detector.has_formula(ends, final, undetected)

  if ends.size == 0 { return }

  last = ends[ends.size - 1]
  others = ends[..ends.size - 1]

  // Taking the last end away leaves one fewer of its kind, and as many of each other.
  prove every kind: Int {
    ends.count_of(kind) == others.count_of(kind) + Int(kind == last)
  }

  if detector.units(last) == 0 {
    formula_holds(detector, others, final, undetected)
    return
  }

  // The last end can be missed only if it's of the undetected kind.
  if undetected == last {
    formula_holds(detector, others, final, none)
  } else {
    too_few_are_never_seen(detector, others, final, last)
  }

  if final.find_where(each => each == last) is some(at) {
    fewer = final.without(at)

    // The same goes for the final particles, so the other ends look like the rest of them.
    prove every kind: Int {
      final.count_of(kind) == fewer.count_of(kind) + Int(kind == last)
    }

    formula_holds(detector, others, fewer, undetected)
    detected_without(detector, final, at)
    prove detector.loss(final, undetected)
      == detector.loss(fewer, undetected)
        + Int(undetected == last) * (certainty - detector.units(last))

    // The last end is missed and the others give all of `final`, or else it's detected.
    prove detector.chance_to_see(ends, final)
      == (certainty - detector.units(last)) * detector.chance_to_see(others, final)
        + detector.units(last) * detector.chance_to_see(others, fewer)
    missed_or_detected(
      detector.units(last),
      detector.chance_to_see(others, final),
      detector.chance_to_see(others, fewer),
      Int(undetected == last),
      detector.loss(fewer, undetected),
      detector.all_detected(fewer),
      power(certainty, final.size),
      power(certainty, others.size),
    )
  } else {
    // A visible end that isn't in `final` can only be the undetected one.
    prove final.count_of(last) == 0 and undetected == last
  }
}

// The algebra of that step, for a last end that's in `final`. `is_lost` is 1 if it may be missed.
proof fn missed_or_detected(
  units: Int,
  if_missed: Int,
  if_detected: Int,
  is_lost: Int,
  loss: Int,
  rest: Int,
  final_scale: Int,
  ends_scale: Int,
) {
  require if_missed * final_scale == is_lost * rest * units * ends_scale
  require if_detected * final_scale == loss * rest * ends_scale
  claim ((certainty - units) * if_missed + units * if_detected) * (certainty * final_scale)
    == (loss + is_lost * (certainty - units)) * (rest * units) * (certainty * ends_scale)
}

proof fn formula_is_right(
  detector: Detector,
  ends: [Int],
  final: [Int],
  undetected: Int?,
  weight: Nat,
) {
  require detector.looks_like(ends, final, undetected)

  spec seen = weight.value() * (detector.loss(final, undetected) * detector.all_detected(final))
  spec whole = weight.value() * power(certainty, final.size + 1)
  claim seen * power(certainty, ends.size) == whole * detector.chance_to_see(ends, final)
  claim seen <= whole

  formula_holds(detector, ends, final, undetected)
  at_most_certain(detector, ends, final)
}
