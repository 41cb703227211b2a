# Hosting Complaint Escalation

An HTTP service that passes abuse complaints down a chain of hosting resellers, and proposes the
narrowest suspension when nobody fixes the problem. It's being built: see SPEC.md and NOTES.md.
