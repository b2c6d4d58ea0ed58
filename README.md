# By Wire or by Courier

A TCP server that divides a collection of fossil scans between a slow network and shipped drives.
SPEC.md says what it's for.
