# Girder
A library for C programs that finds the worst bending and shear that trucks cause along a continuous bridge beam. SPEC.md describes it, and NOTES.md has the rules that it keeps.
