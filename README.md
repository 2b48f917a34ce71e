# Fuzzing Campaign Progress

An HTTP service that merges coverage from randomized contract testing. SPEC.md describes it.
