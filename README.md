# Robotic milking stall

A simulated milking robot and herd, for testing farm software over TCP. See SPEC.md.
