# Covering a sick day
A TCP server that finds chains of handovers to cover home care visits.
