# Partial Capture Sandbox

An HTTP service on Postgres that matches shipments to expiring card holds and gift cards. SPEC.md describes it.
