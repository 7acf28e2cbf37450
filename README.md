# Stand-ins for outside workers

A relay that swaps customers' details for stand-ins before outside firms see them. SPEC.md describes it.
