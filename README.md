# Redundant channel voter
A TCP server that votes on the results of three redundant controllers, cycle by cycle.
