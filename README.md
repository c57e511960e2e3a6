# fraction
Exact fractions for rhythm, as a Stet package. SPEC.md describes it, and NOTES.md lists its rules.
