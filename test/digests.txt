due within 5000: 79 open, 5 refused, value 1050921866, digest 6b00ef5737a02634
due within 200000: 1606 open, 0 refused, value 1290729227, digest c3c1647919777ffd
due within 5000000: 36682 open, 0 refused, value 1367178727, digest b186cfb9e18019e6
a new scheduler for every three: 3 open, 22218 refused, value 213282967, digest 279a9a63ed019e77
one at a time: 1 open, 0 refused, value 499590961, digest d114b049b045859e
no refinements: 2014 open, 30432 refused, value 84631081, digest ea7a640343782ca7
one deadline: 200000 open, 0 refused, value 263449580, digest f1333995781fc3c2
rising deadlines: 1667 open, 0 refused, value 264870346, digest aba3b01d51302bb4
falling deadlines: 196722 open, 3278 refused, value 262849461, digest 27a74cd7e9fb169f
500 refinements: 57 open, 1 refused, value 173951373, digest 242e91e1e6188763
numbers 10000 times as large: 187 open, 309 refused, value 2604453042157, digest 116d890deccca148
numbers 1073741824 times as large: 187 open, 309 refused, value 279667007595413111, digest e4e504aa376ddf05
every stage 30 cycles: 812 open, 130 refused, value 2816240, digest ce035f73861a3d53
every stage 30011 cycles: 812 open, 130 refused, value 402321206960, digest a35ef927c30efa7c
100000 falling, patient: 100002 open, 0 refused, value 35000050002, digest 9020c9d000ba9226
100000 level, patient: 100002 open, 0 refused, value 40000100002, digest b0b276ebc1a96ee6
100000 rising, patient: 100002 open, 0 refused, value 35000150002, digest 4e177523c3615ba6
100000 hill, patient: 100002 open, 0 refused, value 35000050003, digest 23efcb824a2e00c2
100000 valley, patient: 100002 open, 0 refused, value 35000100002, digest 6f1c1f79e20df6e6
100000 zigzag, patient: 100002 open, 0 refused, value 35000000002, digest b12574261f672d66
100000 sawtooth, patient: 100002 open, 0 refused, value 35000150002, digest 4e177523c3615ba6
100000 drifting, patient: 100002 open, 0 refused, value 34501158999, digest 2a1e8946fa23ff32
100000 scattered, patient: 100002 open, 0 refused, value 35009740068, digest dfc3e02e849ec21e
100000 falling, competing: 87198 open, 0 refused, value 38132539051, digest ac824b821e46ae79
100000 level, competing: 100001 open, 0 refused, value 39999700002, digest b5054fe47d831715
100000 rising, competing: 88040 open, 0 refused, value 34991805070, digest 5bc852d8ad471afe
100000 hill, competing: 89379 open, 0 refused, value 37389460480, digest 7711a3bfa4e19975
100000 valley, competing: 81697 open, 0 refused, value 36567660074, digest 9e5fa2273090e60b
100000 zigzag, competing: 88040 open, 0 refused, value 34991654754, digest 259d3040492b687b
100000 sawtooth, competing: 81656 open, 0 refused, value 36575998964, digest 26d182613087f011
100000 drifting, competing: 86992 open, 0 refused, value 34509439945, digest f7c7411b60b9c5a2
100000 scattered, competing: 81746 open, 0 refused, value 36582774459, digest 7b05f16a714dc8fe
