# Drought Water Shares
A library, called from C, that divides scarce fresh water through a network of canals by priority
of use. SPEC.md has the brief, and NOTES.md the rules.
