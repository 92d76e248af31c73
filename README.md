# Particle Decay Path Finder

An HTTP service on Postgres that follows unstable particles through successive decays. SPEC.md says what it's for.
