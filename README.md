# ratings

Rates the teams of an unfinished league from their score margins. SPEC.md describes it.
