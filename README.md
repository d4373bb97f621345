# Trail Maps That Join

A TCP server that updates a hiker's map regions, and keeps their trails connected. See SPEC.md.
