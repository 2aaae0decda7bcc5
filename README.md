# Notices At Your Level

A broker that gives each employee the hardest version of an office notice that their vocabulary supports. SPEC.md has the brief, and NOTES.md the rules.
