# DF Team Tasking

A TCP server that sends direction-finding teams to the observation points where their bearings will help most. SPEC.md describes it.
