# crcpick

Measures how many flipped bits a cyclic redundancy check (CRC) is certain to catch at each message
length, and ranks candidate polynomials.
