// The fixtures, in the order that the cable visits them.
//      name    serial    order  bulbs  mode
fixture arch    00a15c01  grb    12     solid
fixture honor   00c30010  rgb    6      solid    // the quinceañera's own table
fixture table1  00c30021  grb    4      solid
fixture table2  00c30022  grb    4      solid
fixture table3  00c30023  brg    4      solid    // borrowed, and a different make
fixture table4  00c30024  grb    4      solid
fixture cake    000b0007  rgb    1      white

group guests table1 table2 table3 table4
group tables honor guests
