due within 5000: 79 open, 5 refused, value 1050758882, digest 0111b32bc0008b10
due within 200000: 1604 open, 0 refused, value 1290437193, digest ade992129f704880
due within 5000000: 36682 open, 0 refused, value 1367091231, digest 3cd3458c84050e1e
a new scheduler for every three: 3 open, 22218 refused, value 213282967, digest 279a9a63ed019e77
one at a time: 1 open, 0 refused, value 499590961, digest d114b049b045859e
no refinements: 2014 open, 30432 refused, value 84631081, digest ea7a640343782ca7
one deadline: 200000 open, 0 refused, value 263449580, digest f1333995781fc3c2
rising deadlines: 1667 open, 0 refused, value 264871353, digest e39d16d81784fd1d
falling deadlines: 196722 open, 3278 refused, value 262849461, digest 27a74cd7e9fb169f
500 refinements: 56 open, 1 refused, value 173939504, digest cae2ce268bee26cf
numbers 10000 times as large: 187 open, 309 refused, value 2604322463289, digest c375960feb80330a
numbers 1073741824 times as large: 187 open, 309 refused, value 279620237356369859, digest 1435bafb8e920eec
every stage 30 cycles: 812 open, 130 refused, value 2816240, digest ce035f73861a3d53
every stage 30011 cycles: 812 open, 130 refused, value 402321206960, digest a35ef927c30efa7c
