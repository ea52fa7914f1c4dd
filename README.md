# Stakeout

A library that a C field controller calls on each position fix, to guide a surveyor to a property
corner. SPEC.md describes it.
