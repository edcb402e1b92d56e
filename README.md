# Firewall Change Rehearsal

An HTTP service that rehearses a batch of firewall rule changes against a hospital group's essential connections. SPEC.md describes it.
