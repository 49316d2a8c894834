due within 5000: 79 open, 5 refused, value 1050921866, digest 6b00ef5737a02634
due within 200000: 1606 open, 0 refused, value 1290729227, digest c3c1647919777ffd
due within 5000000: 36682 open, 0 refused, value 1367178727, digest b186cfb9e18019e6
a new scheduler for every three: 3 open, 22218 refused, value 213282967, digest 279a9a63ed019e77
one at a time: 1 open, 0 refused, value 499590961, digest d114b049b045859e
no refinements: 2014 open, 30432 refused, value 84631081, digest ea7a640343782ca7
one deadline: 200000 open, 0 refused, value 263449580, digest f1333995781fc3c2
rising deadlines: 1667 open, 0 refused, value 264870346, digest aba3b01d51302bb4
falling deadlines: 196722 open, 3278 refused, value 262849461, digest 27a74cd7e9fb169f
500 refinements: 57 open, 1 refused, value 173951373, digest 242e91e1e6188763
numbers 10000 times as large: 187 open, 309 refused, value 2604453042157, digest 116d890deccca148
numbers 1073741824 times as large: 187 open, 309 refused, value 279667007595413111, digest e4e504aa376ddf05
every stage 30 cycles: 812 open, 130 refused, value 2816240, digest ce035f73861a3d53
every stage 30011 cycles: 812 open, 130 refused, value 402321206960, digest a35ef927c30efa7c
