# Shoes That Run Small

A returns service for an online shoe store, on Postgres. SPEC.md has the brief, and NOTES.md the rules.
