# Sibling reviews

An HTTP review service that carries owners' remarks to other appliance models only where the parts responsible are the same. SPEC.md has the brief, and NOTES.md the rules.
