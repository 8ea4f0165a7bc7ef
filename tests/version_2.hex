42756f794c6f670002000000f9ffffffffffffff2006000000000000a0020000
00000000040000000000000076be71103c0000000000000000000000c8000000
0cfeffffffffffff78286bee000000000900000000000000aafdffff01010000
68010000000000003c0000000000000000000000c80000002823000000000000
ec5e000000000000000100000000000053fdffff010000000000000000000000
3c0000000000000000000000c800000000000000000000000000000000000000
000000000000000053fdffff0000000000000000000000003c00000000000000
00000000c8000000000000000000000000000000000000000000000000000000
0000000000000000000000000000000000000000000000001af8ffff8d070000
02000000170100000000010053fdffff397ca08ec1f5d3064a275b9e1cba59f7
9533d1700eac4ae88725c361009e3cda7817b553000000000000000000000000
0000000000000000000000000000000088130000000000001af8ffff8d070000
01000000170100000000000000000000397ca08ec1f5d3064a275b9e1cba59f7
9533d1700eac4ae88725c361009e3cda7817b553000000000000000000000000
0000000000000000000000000000000088130000000000001af8ffff8d070000
01000000170100000000000000000000397ca08ec1f5d3064a275b9e1cba59f7
9533d1700eac4ae88725c361009e3cda7817b553000000000000000000000000
00000000000000000000000000000000c4ffffffffffffff1af8ffff8d070000
01000000170100000000010053fdffff397ca08ec1f5d3064a275b9e1cba59f7
9533d1700eac4ae88725c361009e3cda7817b553000000000000000000000000
00000000000000000000000000000000928528c81499f240
