# Crane move dependency server

Hands container moves to quay cranes in a safe order. SPEC.md has the protocol and its rules.
