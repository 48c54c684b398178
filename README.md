# Catching swapped sample files

An HTTP store for sequencing files, which catches mislabeled uploads by their genetic markers.
SPEC.md is the brief, and NOTES.md has the rules.
