# A quantum state from clicks

A server that collects detector counts from the benches of a teaching lab.

## What benches send
Each UDP datagram is one record, as words:

    MOVE  key session number time                  the filter began to move
    SET   key session number time setting          it came to rest at H, V, D, A, R or L
    COUNT key session number start duration a b    detectors A and B clicked this often
    DARK  key session number start duration a b    the same with the beam blocked

## What students ask
Each request is a line, over TCP:

    BENCHES
    SESSIONS bench
    STATE bench[/session] [target]
