# slopes

Smoothed values, slopes and curvatures of unevenly timed samples. SPEC.md describes it.
