# Reclaiming idle editor licenses

An HTTP service that moves a design team's paid editor licenses between people. SPEC.md says what
it's for, and NOTES.md has its rules.
