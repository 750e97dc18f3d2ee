# Ride opening clearance

An HTTP service that says whether an amusement ride may open. SPEC.md describes it.
