// The discovery reply, as it came back from the far end of the chain.
03
02 01 00 0c 00 a1 5c 01
00 01 00 06 00 c3 00 10
02 01 00 04 00 c3 00 21
02 01 00 04 00 c3 00 22
04 02 00 04 00 c3 00 23
02 01 00 04 00 c3 00 24
00 00 00 01 00 0b 00 07
ff
