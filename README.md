# Support Request After Stroke

A home support form for someone with aphasia. SPEC.md has the brief.
