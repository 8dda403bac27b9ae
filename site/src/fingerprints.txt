1 c4d43ee266972570
2 a29ce549336fdbe2
3 1cdb052f0164e862
4 2da9ce3b4f3cd522
5 d51dab63e44ef72a
6 db53cf33169e3f52
7 2e8c8ad18388a00e
8 63849f6b2fdc6627
9 056fd3ab0189458c
10 2b1f4b4dd1018e46
11 f6219c4f4447e196
12 f9abfcda3da19e89
13 36cbb429fd2024b8
14 e6f32755f36bf9c5
15 e23f5c6d1b342ea5
16 6153323bbfdcbf4b
17 dd12912e0083e3c2
18 fbe5c401f66c49b5
19 234c88b73cf8e3ba
20 d2d900501e603506
21 3229b506eacf2684
22 47bd8a1192dbd692
23 18e337bfc39f3e0c
24 f35c54a44b1446d9
25 afe16f41eedd1f7e
26 49f288eb1efb0a24
27 0f5aec4dd08c74b6
28 2d40ace377245d84
2027-01-01 920a73b8c16246a2
2027-01-02 646612b4a4cc4de1
2027-01-03 be167c8c859398b0
2027-01-04 c0b7981abcc4fc95
2027-01-05 455435790a11bbb5
2027-01-06 b0064638eeee94c6
2027-01-07 23eee2b07fef0512
2027-01-08 8f6d135fea97c949
2027-01-09 2103bb1eaae2f034
2027-01-10 b0b94b9372d43a50
2027-01-11 9769994225e4ceca
2027-01-12 3394d0b56d44066d
2027-01-13 e71b1f6aa97d86ec
2027-01-14 3e7e98ce7950d188
2027-01-15 ebbd1cc54fddbdaa
2027-01-16 9ef333951cdad05e
2027-01-17 ba8081b8e1a3044b
2027-01-18 e95fc596ac8afedc
2027-01-19 1f9e64daa5e31df8
2027-01-20 c77384823241fc80
2027-01-21 a1257332d8e32f5c
2027-01-22 037ed8495a987752
2027-01-23 1d6de68489e6ceb8
2027-01-24 10799d89afa72dea
2027-01-25 531908807bce1553
2027-01-26 b9cf71e40a0f785b
2027-01-27 7cf7e6ae7c4223a2
2027-01-28 cd6debd67170700f
2027-01-29 54fd016dc18b3c19
2027-01-30 3ec15e3e170a39ec
2027-01-31 89b6fb04cb6c9110
2027-02-01 6a9c348a0761c45a
2027-02-02 458cd0e485e705f3
2027-02-03 d7f9e706b4b63832
2027-02-04 876b95e0051b9244
2027-02-05 5574db64b79290d6
2027-02-06 0cb337f51029e948
2027-02-07 33199d9c5a80a5ef
2027-02-08 603542540d7b89a8
2027-02-09 d0768f03edb2ac48
2027-02-10 020b1e77e56df6bd
2027-02-11 336715a339a2d2e1
2027-02-12 98365c42daa19878
2027-02-13 75de32929a96593f
2027-02-14 705723519f733054
2027-02-15 d5c2b3157e4d1843
2027-02-16 fb3ead9cd835820c
2027-02-17 e2740da56af2fe2e
2027-02-18 e5013b4eeb76ec7d
2027-02-19 b27d2dcc6da41a08
2027-02-20 e56d4f33fe59a2aa
2027-02-21 d92f0937e467a5aa
2027-02-22 dea94101a64afe92
2027-02-23 d4af4acab5656e2b
2027-02-24 5fa78e05512c4326
2027-02-25 2a25af90353a81e3
2027-02-26 f58289c23cb46419
2027-02-27 eff18483bdb26c1e
2027-02-28 22d2889dd58db738
2027-03-01 7e39d393c3dcdc1d
2027-03-02 7f6c1af947f75649
2027-03-03 65e974aa8bbcdcca
2027-03-04 1c795468dc1143ce
2027-03-05 4c407be94af04d95
2027-03-06 6d7224a881363d90
2027-03-07 ff7a9e51743635ec
2027-03-08 2d19f2bfacebd2dc
2027-03-09 b137789cab3fa5c2
2027-03-10 7db03c5db066b747
2027-03-11 bd40b4dcefda9883
2027-03-12 70d9b559cb6f4862
2027-03-13 21d8b5e17938daa5
2027-03-14 402d1619c72d9a3b
2027-03-15 c872e9065630e1e3
2027-03-16 da2719a8675eafc1
2027-03-17 5c78365f9bd190d7
2027-03-18 a9d1323304f30a55
2027-03-19 7ad3190ed47a8189
2027-03-20 e6362640e8314960
2027-03-21 b179c553c765349c
2027-03-22 bcca3ea0014d712e
2027-03-23 ef2e3f602e3ce69a
2027-03-24 001e9d2439db8335
2027-03-25 c1f22ddf73236407
2027-03-26 55c218af5ce26c22
2027-03-27 62ead285407db43d
2027-03-28 54beadf0b96a432b
2027-03-29 bf15ca0124b0b761
2027-03-30 7738650599b42421
2027-03-31 145d49a4adfc461f
2027-04-01 172d8faa8b6d17cb
2027-04-02 b136ac7bc05d2a6d
2027-04-03 b694bbad021d73d8
2027-04-04 04d03aaa3c191eda
2027-04-05 2d66b54be2e40952
2027-04-06 e682d557a1cd5762
2027-04-07 5c51440acd06a619
2027-04-08 7561a2fa88221dcc
2027-04-09 a128cee06975930d
2027-04-10 b40ac3a6318d53a3
2027-04-11 df6d858931b04194
2027-04-12 45b872c5f5b61ac2
2027-04-13 57079423ec72a1c6
2027-04-14 51be2a1c2eaa2b39
2027-04-15 a84d819b091117c4
2027-04-16 61455caa22b30e93
2027-04-17 2aa198cc07f063ab
2027-04-18 5a16f0ae6e94a906
2027-04-19 64694f1fffe8636e
2027-04-20 b8ac1e93ffa539a5
2027-04-21 2323dac1753715fb
2027-04-22 b2b4577f67f00e0e
2027-04-23 dbc696b4d6b0622f
2027-04-24 40cc78785a082c0f
2027-04-25 f46592a925161df7
2027-04-26 53d4790a156869c0
2027-04-27 f46203b0ba9da131
2027-04-28 dc09f61ffbe8d6b1
2027-04-29 b2bd76e3c51ac4e8
2027-04-30 3d2acb3c312560b3
2027-05-01 f5e5ae4f6e84d78a
2027-05-02 fd964401d7a6d083
2027-05-03 2f3555960adbd142
2027-05-04 86cb6e75dd721b27
2027-05-05 1a9c22dca7608473
2027-05-06 6b9b7d1f14980062
2027-05-07 6ac490f4cecf59a7
2027-05-08 3576759a6a59cc91
2027-05-09 cd44170cd0095258
2027-05-10 d46e30a7dbfe40f6
2027-05-11 f0bafe7e139ffc28
2027-05-12 b51c3e202767a6a2
2027-05-13 682add2442170cad
2027-05-14 65030dc347d4eb99
2027-05-15 82761e8b00747585
2027-05-16 ec3ce6a90bfac70c
2027-05-17 70f125531be9ca57
2027-05-18 36cd2249e5f89cf7
2027-05-19 a09c28e22cc17a87
2027-05-20 22df9ea0f795aef2
2027-05-21 a84aa20d4b36633a
2027-05-22 2077cd5936aef3d1
2027-05-23 5b96c0f22faebb38
2027-05-24 886486f3d5c97ab3
2027-05-25 064e7ff2bb24de81
2027-05-26 8abfd7b02b3bb5d9
2027-05-27 42d07e140b60060a
2027-05-28 db833f2fbcfdafeb
2027-05-29 c1ea05d869352375
2027-05-30 ca5121665d69d55f
2027-05-31 5f54fb79fa642bb3
2027-06-01 978f0c1bb7e87c3a
2027-06-02 7330f80f7204a265
2027-06-03 2e103b2ff3058a60
2027-06-04 b83c8bc7470a3b4c
2027-06-05 ffdfbd2ab2388d9b
2027-06-06 078090687196fa28
2027-06-07 c65903695f4a0b8f
2027-06-08 112d2f952288cee6
2027-06-09 fc3b87255cd35f7c
2027-06-10 b03240cf9b654158
2027-06-11 65a85acd8d71db6c
2027-06-12 9e9b5d835d076fbd
2027-06-13 dc6b0b5fe54bfa94
2027-06-14 c0aaa7f09b1ed048
2027-06-15 d7c984d5951b42d7
2027-06-16 4bbe14790c89852f
2027-06-17 bcca2af475295dfb
2027-06-18 1ac6a247ed5c1dcd
2027-06-19 423ff831e4dfaa63
2027-06-20 f2133ae6b105ae76
2027-06-21 d8e78ee51ed37e2b
2027-06-22 ade7fb7c23c145a9
2027-06-23 ac51c35fb3cac7ca
2027-06-24 536731e1e142393f
2027-06-25 01b30e7a8bebf0dd
2027-06-26 8e5ecc95d6ae3b66
2027-06-27 709edf7107bf5d28
2027-06-28 4737028fe431d9cc
2027-06-29 4e451462017de7d9
2027-06-30 c88f915c6de7ed1a
2027-07-01 7cd7cd7df552c0a2
