# Talking Schedule Button

A server that tells blind therapists of their next appointment, in Vietnamese. SPEC.md describes it.
