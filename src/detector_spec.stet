// The terms of the claims about detectors. None of this is built into the program.
part of detector

// A particle's efficiency, in a Fraction's units.
spec fn Detector.units(self, particle: Int) -> Int {
  claim 0 <= result <= certainty

  if @efficiencies.get(particle) is some(listed) { listed.units } else { certainty }
}

// The question's invisible particles are just those that this detector never sees.
pub spec fn Detector.is_asked_by(self, question: Question) -> Bool {
  every particle: Int { question.invisible.has(particle) == (@units(particle) == 0) }
}

// The true chance that just the `final` particles are detected, times `certainty` to the power of
// the number of ends. Each end in turn is either missed or detected.
spec fn Detector.chance_to_see(self, ends: [Int], final: [Int]) -> Int {
  decreases ends.size

  last = ends.last() else return Int(final.size == 0)
  others = ends[..ends.size - 1]
  if_missed = (certainty - @units(last)) * @chance_to_see(others, final)
  at = final.find_where(each => each == last) else return if_missed
  if_missed + @units(last) * @chance_to_see(others, final.without(at))
}

spec fn Detector.is_right(self, sighting: Sighting, final: [Int]) -> Bool {
  ends = sighting.route.leaves()
  whole = sighting.weight.value() * power(certainty, final.size + 1)
  sighting.seen.value() * power(certainty, ends.size) == whole * @chance_to_see(ends, final)
    and sighting.seen.value() <= whole
    and is_permutation(sighting.invisible, ends.filter(particle => @units(particle) == 0))
    and sighting.invisible.is_sorted()
}
