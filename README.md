# compass

Calibrates compass modules, for a test station that's written in Rust. SPEC.md says what it's for,
and NOTES.md has the rules that it keeps.
