# Bench ECU

A simulated engine control unit that testers reach over TCP, with a plain line-by-line client.
