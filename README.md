# Steakhouse Menu Earnings

An HTTP service on Postgres that classes a steakhouse's dishes by popularity and margin. SPEC.md is
the brief, and NOTES.md has the rules.
