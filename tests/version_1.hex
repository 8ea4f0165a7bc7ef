42756f794c6f670001000000f9ffffffffffffffc00600000000000000000000
00000000040000000000000035136602010000000000000000000000ffffffff
d4feffffffffffffd3ffffffffffffff000100000000000000b179373c000000
0000000064000000000000000000000000000000000000000000000000000000
00000000dc0a00000700000000000000e8030000ffffffff0000000000000000
00000000000000000000000000000000aafdffff000000000001000005000000
0600000000000000000000000000000000000000000000000000000000000000
000000000000000038e0ffffe61f000001000000ff0107000000000000000000
0edd2cfb4b9a69b88756a574c313e231804f1eed3c8b5baa79c81766b504d323
7920c8af977e26cdb55d04ec93bb620af1994128d0b75f462ed5bd650cf49b43
3509fcd0a4986c5f33271beec2b68a7e5125390de0d4a89c7043370b1ff2c6ba
c7b1aa948e88726c56403a231d0701fbe5dfc9b3ac96808a746e58423c251f09
017ef368e55ad74cc13ebb30ad229f1388057aff74e966db50cd42bf3cb12ea3
8cca04437dbcfa3573aee827619cda195792cc0a4583bef83b75b0ee2967a2dc
8d2cca6906a542e07f1cbd5bf89734d2710ead4bea8926c563009f3cda7b18b7
a08601000000000035f0ffff1b0f000001000000170103000000000000000000
b287db1c61b21cba58f79533d1700eac4ae88725c361009e3cda7817b5530000
400d03000000000035f0fffff30f000001000000630101050201000000000000
c82c8f1376fa5dc124a80b8ff20e9bab3440d05d6dfa8a1727b3d8094b7dbfe0
225485c7f93b6cd59aa26870363fc5cd939b6066253e5f7091aacbe304050607
000edd2c7bca19e8388756a574c3c9b05800e78f761ec5ed947c2365592d01f4
e8dcb083774b3f13f3fde7d1cab4ae98827c66605a219e1388057af774e966db
50cda1df1a5897d10f4a84c3fd387a5af99734d3700ead4c0100000100000000
e0930400000000001cf0fffff30f000001000000c70103040001000000000000
35be47df68f18a139c25be46df68f18a039c24bd46df68e17ae079028b14ad35
ce57e079f28b13ac35ce57d069f28a13ac359c24bd46df68e17a029b24bd46cf
58e179029b24bd36cf57e057d069f18a13ac35be47d068f18a13ac25be46df68
f18a039c07eed6bda54d745c032bd2faa189715840270ff6de85ad557c19820c
76f06ae45ed852cb45bf39a32d97119b048ef872ec667416b553f18c2ec96b06
a443e1801ebd5bfa9437d17312ac4ffae289b15840280f37dec6ad957c640c33
1bc2ea91b960483045cf39b32da7119b058e0872fc66e05ad44ec731bb35af29
9347e1801ebd5ffa9837d57012ac4fed882ac56702a03fdd7c1a000000000000
801a06000000000035f0ffff870f0000010000002801000302000100dc0a0000
5910cf463df48d7be856c4330c0807031e024e93e738498e132734090e031cba
58f79533d1700eac4ae88725c361009e3cda7817b553f18f2ecc6a08a745e381
1fbe5cfa9837d500000000000000000000000000000000000000000000000000
00000000000000001af8ffff8d07000002000000170002000000000000000000
b2c7d81c61b61cba59f79533d1700eac4ae88725c361009e3cda7817b5530000
e8030000000000001af8ffffc3070000020000003f0008000000000000000000
01ab45ef8923cd67f09923cd6701ab45de7811ab45ef8923bc56f09a33cd6701
d007000000000000e3f9ffffe3f9ffff02000000000000000000000000000000
b80b0000000000001af8ffff8d07000002000000170002000000000000000000
b2c7d81c61b61cba59f79533d1700eac4ae88725c361009e3cda7817b5530000
a00f000000000000e3f9ffffc6030000020000000200000000000100aafdffff
30070000009e3c00000000000000000000000000000000000000000000000000
6410421f7e1bff97
