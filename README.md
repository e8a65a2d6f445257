# Repairs the Customer Approved

A library, with a small command, that replays a garage's log for one vehicle. It says what work may
go ahead, what may be billed and when the vehicle can leave. SPEC.md has the brief.
