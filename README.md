# wordofmouth
Chooses whom to tell first, so that news travels far through a network of chance links. SPEC.md describes it, and NOTES.md has its rules.
