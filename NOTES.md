# Notes

## Open questions
- **May two species each overgrow the other?** The spec doesn't say. The list may say so, and their border then moves both ways.
- **May a species overgrow itself?** That would let one colony swallow another of its kind, so such a list is refused.
- **Is "who" in the table a species or a colony?** Both are given.

## Rules that must always hold
1. Each patch of rock has one living owner at most.
2. The table matches the patches exactly: every patch is counted once, under whoever holds it.
3. A colony takes a rival's living ground only when the species list allows it.
4. Two colonies of the same species stay two colonies when they meet, and neither takes from the other.
5. A colony only creeps onto patches that touch its own, and no faster than its species grows.
6. Nothing dies before its species' lifespan, so a colony dies from its old middle outward.
7. The same list, seed and size give the same history, whichever ages are pictured.
