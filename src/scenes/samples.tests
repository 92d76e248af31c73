// The tables that scenes begin with, for `add_table`, and the searches that go with them.
import ./helpers { Contents, Search }

pub const charm_particles = Contents {
  particles: [
    ("D*+", "1", :unstable),
    ("D0 pi0", "0", :unstable),
    ("K-", "-1", :stable),
    ("pi+", "1", :stable),
    ("pi-", "-1", :stable),
    ("gamma", "0", :stable),
  ],
}

pub const charm = Contents {
  ..charm_particles,
  decays: [
    ("D*+", "D0 pi+", "0.677"),
    ("D0", "K- pi+", "0.04"),
    ("D0", "K- pi+ gamma", "0.0004"),
    ("D0", "K- pi+ pi0", "0.144"),
    ("D0", "pi+ pi-", "0.0015"),
    ("pi0", "gamma gamma", "0.988"),
  ],
}

pub const golden_mode = Search {
  start: "D*+",
  final: "K- pi+ pi+",
  undecayed: "pi0",
  cutoff: "1e-4",
  count: "1000000",
}

// Its detector can't see neutrinos.
pub const beauty = Contents {
  particles: [
    ("nu gamma", "0", :stable),
    ("K- pi- mu-", "-1", :stable),
    ("pi+", "1", :stable),
    ("B- tau-", "-1", :unstable),
    ("D0 pi0", "0", :unstable),
  ],
  decays: [
    ("B-", "D0 mu- nu", "0.2"),
    ("B-", "D0 pi-", "0.1"),
    ("B-", "D0 tau- nu", "0.1"),
    ("tau-", "mu- nu nu", "0.2"),
    ("tau-", "pi- nu", "0.8"),
    ("D0", "K- pi+", "0.25"),
    ("D0", "K- pi+ pi0", "0.75"),
    ("pi0", "gamma gamma", "1"),
  ],
  detectors: [("main", `{"nu":0,"K-":0.8,"pi+":0.9,"mu-":0.5,"pi0":0.6,"gamma":0.7}`)],
}

pub const semileptonic = Search {
  start: "B-",
  final: "K- pi+ mu-",
  count: "1000",
  detector: "main",
}

// D*- and anti-D0 have no decays yet.
pub const unmirrored = Contents {
  particles: [
    ("D*+", "1", :unstable),
    ("D*-", "-1", :unstable),
    ("D0 anti-D0 K0L", "0", :unstable),
    ("K+ pi+ e+", "1", :stable),
    ("K- pi- e-", "-1", :stable),
    ("pi0 nu anti-nu", "0", :stable),
  ],
  decays: [
    ("D*+", "D0 pi+", "0.677"),
    ("D0", "K- pi+", "0.04"),
    ("D0", "K- pi+ pi0", "0.144"),
    ("D0", "K- e+ nu", "0.035"),
    ("K0L", "pi- e+ nu", "0.2"),
  ],
}

// Both D0 and anti-D0 have a measured decay into K- pi+.
pub const measured = Contents {
  particles: [
    ("D*+", "1", :unstable),
    ("D*-", "-1", :unstable),
    ("D0 anti-D0", "0", :unstable),
    ("K+ pi+ e+", "1", :stable),
    ("K- pi- e-", "-1", :stable),
    ("gamma", "0", :stable),
  ],
  decays: [
    ("D*+", "D0 pi+", "0.677"),
    ("D0", "K- pi+", "0.0395"),
    ("anti-D0", "K- pi+", "0.00015"),
  ],
}

// D0 gives one pi0 or two, and the detector misses half of their photons.
pub const neutral_pions = Contents {
  particles: [
    ("D0 anti-D0 pi0", "0", :unstable),
    ("gamma nu", "0", :stable),
    ("K+ pi+", "1", :stable),
    ("K- pi-", "-1", :stable),
  ],
  decays: [
    ("D0", "pi+ K-", "0.04"),
    ("D0", "K- pi+ pi0", "0.144"),
    ("D0", "pi0 pi0", "0.1"),
    ("pi0", "gamma gamma", "1"),
  ],
  detectors: [("main", `{"gamma":0.5,"nu":0}`)],
}
