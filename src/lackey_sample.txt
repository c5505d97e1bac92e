==2078== Lackey, an example Valgrind tool
==2078== Copyright (C) 2002-2017, and GNU GPL'd, by Nicholas Nethercote.
==2078== Using Valgrind-3.19.0 and LibVEX; rerun with -h for copyright info
==2078== Command: updates
==2078== Parent PID: 2077
==2078== 
I  0401ab70,3
I  0401ab73,5
 S 1fff000578,8
I  0401b770,1
 S 1fff000570,8
I  0401b771,7
I  0401b778,7
I  0401b77f,5
I  0401b784,5
I  0401b789,4
I  0401b78d,3
I  0401b790,2
 S 1fff000568,8
I  0401b792,2
 S 1fff000560,8
I  0401b794,2
 S 1fff000558,8
I  0401b796,2
 S 1fff000550,8
I  0401b798,1
 S 1fff000548,8
I  0401b799,7
I  0401b7a0,7
 S 1fff0004e8,8
I  0401b7a7,4
 S 1fff0004f0,16
I  0401b7ab,2
I  0401b7ad,7
 M 04033e06,1
I  0401b7b4,4
I  0401b7b8,7
 S 04033ad0,8
I  0401b7bf,3
I  0401b7c2,7
I  0401b7c9,7
 S 04032a80,8
I  0401b7d0,7
 L 04032e40,8
I  0401b7d7,7
 S 04033ae0,8
I  0401b7de,3
I  0401b7e1,6
I  0401b7e7,7
I  0401b7ee,6
I  0401b7f4,6
I  0401b7fa,6
I  0401b800,6
I  0401b806,2
I  0401b82a,4
I  0401b82e,2
I  0401b819,4
 S 04033b80,8
I  0401b81d,4
 L 04032e50,8
I  0401b821,4
I  0401b825,3
I  0401b828,2
I  0401b82a,4
I  0401b82e,2
I  0401b819,4
 S 04033b30,8
I  0401b81d,4
 L 04032e60,8
I  0401b821,4
I  0401b825,3
I  0401b828,2
I  0401b82a,4
I  0401b82e,2
I  0401b830,3
I  0401b833,3
I  0401b836,4
I  0401b83a,2
I  0401b83c,3
I  0401b83f,3
I  0401b842,3
I  0401b845,3
I  0401b848,2
I  0401b858,3
I  0401b85b,3
I  0401b85e,4
I  0401b862,6
I  0401bc30,5
I  0401bc35,3
I  0401bc38,4
I  0401bc3c,6
I  0401bc42,5
I  0401bc47,3
I  0401bc4a,3
I  0401bc4d,5
I  0401b819,4
 S 04033d88,8
I  0401b81d,4
 L 04032e70,8
I  0401b821,4
I  0401b825,3
I  0401b828,2
I  0401b82a,4
I  0401b82e,2
I  0401b819,4
 S 04033b38,8
I  0401b81d,4
 L 04032e80,8
I  0401b821,4
I  0401b825,3
I  0401b828,2
I  0401b82a,4
I  0401b82e,2
I  0401b819,4
 S 04033b40,8
I  0401b81d,4
 L 04032e90,8
I  0401b821,4
I  0401b825,3
I  0401b828,2
I  0401b82a,4
I  0401b82e,2
I  0401b819,4
 S 04033b60,8
I  0401b81d,4
 L 04032ea0,8
I  0401b821,4
I  0401b825,3
I  0401b828,2
I  0401b82a,4
I  0401b82e,2
I  0401b819,4
 S 04033b68,8
I  0401b81d,4
 L 04032eb0,8
I  0401b821,4
I  0401b825,3
I  0401b828,2
I  0401b82a,4
I  0401b82e,2
I  0401b819,4
 S 04033b28,8
I  0401b81d,4
 L 04032ec0,8
I  0401b821,4
I  0401b825,3
I  0401b828,2
I  0401b82a,4
I  0401b82e,2
I  0401b819,4
 S 04033b20,8
I  0401b81d,4
 L 04032ed0,8
I  0401b821,4
I  0401b825,3
I  0401b828,2
I  0401b82a,4
I  0401b82e,2
I  0401b819,4
 S 04033bb0,8
I  0401b81d,4
 L 04032ee0,8
I  0401b821,4
I  0401b825,3
I  0401b828,2
I  0401b82a,4
I  0401b82e,2
I  0401b819,4
 S 04033bc8,8
I  0401b81d,4
 L 04032ef0,8
I  0401b821,4
I  0401b825,3
I  0401b828,2
I  0401b82a,4
I  0401b82e,2
I  0401b819,4
 S 04033b48,8
I  0401b81d,4
 L 04032f00,8
I  0401b821,4
I  0401b825,3
I  0401b828,2
I  0401b82a,4
I  0401b82e,2
I  0401b819,4
 S 04033b50,8
I  0401b81d,4
 L 04032f10,8
I  0401b821,4
I  0401b825,3
I  0401b828,2
I  0401b82a,4
I  0401b82e,2
I  0401b819,4
 S 04033b58,8
I  0401b81d,4
 L 04032f20,8
I  0401b821,4
I  0401b825,3
I  0401b828,2
I  0401b82a,4
I  0401b82e,2
I  0401b830,3
I  0401b833,3
I  0401b836,4
I  0401b83a,2
I  0401b810,3
I  0401b813,3
I  0401b816,3
I  0401b819,4
 S 04033c58,8
I  0401b81d,4
 L 04032f30,8
I  0401b821,4
I  0401b825,3
I  0401b828,2
I  0401b82a,4
I  0401b82e,2
I  0401b830,3
I  0401b833,3
I  0401b836,4
I  0401b83a,2
I  0401b810,3
I  0401b813,3
I  0401b816,3
I  0401b819,4
 S 04033c50,8
I  0401b81d,4
 L 04032f40,8
I  0401b821,4
I  0401b825,3
I  0401b828,2
I  0401b82a,4
I  0401b82e,2
I  0401b830,3
I  0401b833,3
I  0401b836,4
I  0401b83a,2
I  0401b810,3
I  0401b813,3
I  0401b816,3
I  0401b819,4
 S 04033cb8,8
I  0401b81d,4
 L 04032f50,8
I  0401b821,4
I  0401b825,3
I  0401b828,2
I  0401b82a,4
I  0401b82e,2
I  0401b819,4
 S 04033c30,8
I  0401b81d,4
 L 04032f60,8
I  0401b821,4
I  0401b825,3
I  0401b828,2
I  0401b82a,4
I  0401b82e,2
I  0401b819,4
 S 04033c28,8
I  0401b81d,4
 L 04032f70,8
I  0401b821,4
I  0401b825,3
I  0401b828,2
I  0401b82a,4
I  0401b82e,2
I  0401b819,4
 S 04033c38,8
I  0401b81d,4
 L 04032f80,8
I  0401b821,4
I  0401b825,3
I  0401b828,2
I  0401b878,7
 L 04033e06,1
I  0401b87f,7
 L 04033bb0,8
I  0401b886,3
I  0401b889,4
I  0401b88d,6
I  0401b893,7
 L 04033b30,8
I  0401b89a,3
I  0401b89d,2
I  0401b89f,4
 M 04032e58,8
I  0401b8a3,7
 L 04033b28,8
I  0401b8aa,3
I  0401b8ad,2
I  0401b8af,4
 M 04032eb8,8
I  0401b8b3,7
 L 04033b38,8
I  0401b8ba,3
I  0401b8bd,2
I  0401b8bf,4
 M 04032e78,8
I  0401b8c3,7
 L 04033b40,8
I  0401b8ca,3
I  0401b8cd,2
I  0401b8cf,4
I  001091b8,4
I  001091bc,4
 M 1fff000468,8
I  001091c0,4
 L 1fff000468,8
I  001091c4,4
I  001091c8,4
 M 1fff000468,8
I  001091cc,4
 L 1fff000468,8
I  001091d0,4
I  001091d4,4
 M 1fff000468,8
I  001091d8,4
 L 1fff000468,8
I  001091dc,5
I  001091e1,4
 L 1fff000458,8
I  001091e5,3
I  001091e8,8
I  001091f0,4
 L 1fff000450,8
I  001091f4,3
I  001091f7,3
 L 05eec738,8
I  001091fa,4
 L 1fff000460,8
I  001091fe,8
I  00109206,4
 L 1fff000450,8
I  0010920a,3
I  0010920d,3
I  00109210,3
 S 05eec738,8
I  00109213,5
 M 1fff000460,8
I  00109218,4
 L 1fff000460,8
I  0010921c,4
 L 1fff000448,8
I  00109220,2
I  001091b4,4
 L 1fff000468,8
I  001091b8,4
I  001091bc,4
 M 1fff000468,8
I  001091c0,4
 L 1fff000468,8
I  001091c4,4
I  001091c8,4
 M 1fff000468,8
I  001091cc,4
 L 1fff000468,8
I  001091d0,4
I  001091d4,4
 M 1fff000468,8
I  001091d8,4
 L 1fff000468,8
I  001091dc,5
I  001091e1,4
 L 1fff000458,8
I  001091e5,3
I  001091e8,8
I  001091f0,4
 L 1fff000450,8
I  001091f4,3
I  001091f7,3
 L 057d1570,8
I  001091fa,4
 L 1fff000460,8
I  001091fe,8
I  00109206,4
 L 1fff000450,8
I  0010920a,3
I  0010920d,3
I  00109210,3
 S 057d1570,8
I  00109213,5
 M 1fff000460,8
I  00109218,4
 L 1fff000460,8
I  0010921c,4
 L 1fff000448,8
I  00109220,2
I  001091b4,4
 L 1fff000468,8
I  001091b8,4
I  001091bc,4
 M 1fff000468,8
I  001091c0,4
 L 1fff000468,8
I  001091c4,4
I  001091c8,4
 M 1fff000468,8
I  001091cc,4
 L 1fff000468,8
I  001091d0,4
I  001091d4,4
 M 1fff000468,8
I  001091d8,4
 L 1fff000468,8
I  001091dc,5
I  001091e1,4
 L 1fff000458,8
I  001091e5,3
I  001091e8,8
I  001091f0,4
 L 1fff000450,8
I  001091f4,3
I  001091f7,3
 L 06d53998,8
I  001091fa,4
 L 1fff000460,8
I  001091fe,8
I  00109206,4
 L 1fff000450,8
I  0010920a,3
I  0010920d,3
I  00109210,3
 S 06d53998,8
I  00109213,5
 M 1fff000460,8
I  00109218,4
 L 1fff000460,8
I  0010921c,4
 L 1fff000448,8
I  00109220,2
I  001091b4,4
 L 1fff000468,8
I  001091b8,4
I  001091bc,4
 M 1fff000468,8
I  001091c0,4
 L 1fff000468,8
I  001091c4,4
I  001091c8,4
 M 1fff000468,8
I  001091cc,4
 L 1fff000468,8
I  001091d0,4
I  001091d4,4
 M 1fff000468,8
I  001091d8,4
 L 1fff000468,8
I  001091dc,5
I  001091e1,4
 L 1fff000458,8
I  001091e5,3
I  001091e8,8
I  001091f0,4
 L 1fff000450,8
I  001091f4,3
I  001091f7,3
 L 065c3ec8,8
I  001091fa,4
 L 1fff000460,8
I  001091fe,8
I  00109206,4
 L 1fff000450,8
I  0010920a,3
I  0010920d,3
I  00109210,3
 S 065c3ec8,8
I  00109213,5
 M 1fff000460,8
I  00109218,4
 L 1fff000460,8
I  0010921c,4
 L 1fff000448,8
I  00109220,2
I  001091b4,4
 L 1fff000468,8
I  001091b8,4
I  001091bc,4
 M 1fff000468,8
I  001091c0,4
 L 1fff000468,8
I  001091c4,4
I  001091c8,4
 M 1fff000468,8
I  001091cc,4
 L 1fff000468,8
I  001091d0,4
I  001091d4,4
 M 1fff000468,8
I  001091d8,4
 L 1fff000468,8
I  001091dc,5
I  001091e1,4
 L 1fff000458,8
I  001091e5,3
I  001091e8,8
I  001091f0,4
 L 1fff000450,8
I  001091f4,3
I  001091f7,3
 L 04bce390,8
I  001091fa,4
 L 1fff000460,8
I  001091fe,8
I  00109206,4
 L 04a27a48,4
I  048cb05c,3
 L 1fff0003b0,4
I  048cb05f,2
I  048cb061,2
I  048cb081,1
 L 1fff000388,8
I  048c8d81,5
 L 1fff0003c8,8
I  048c8d86,9
 L 04a27768,8
I  048c8d8f,6
I  048c8d95,4
I  048c8d99,2
I  048c8d9b,1
 L 1fff0003d8,8
I  048c8d9c,1
 L 1fff0003e0,8
I  048c8d9d,2
 L 1fff0003e8,8
I  048c8d9f,2
 L 1fff0003f0,8
I  048c8da1,2
 L 1fff0003f8,8
I  048c8da3,2
 L 1fff000400,8
I  048c8da5,1
 L 1fff000408,8
I  04883512,4
I  04883516,3
I  04883519,2
I  0488351b,2
I  0488351d,5
 S 1fff000408,8
I  049193e0,7
 L 04a17de0,8
I  049193e7,5
I  049193ec,5
I  049193f1,2
I  04919405,2
I  04919407,2
==2078== 
==2078== Counted 1 call to main()
==2078== 
==2078== Jccs:
==2078==   total:         4,327,729
==2078==   taken:         4,311,085 (100%)
==2078== 
==2078== Executed:
==2078==   SBs entered:   2,178,211
==2078==   SBs completed: 2,167,983
==2078==   guest instrs:  64,634,935
==2078==   IRStmts:       194,434,690
==2078== 
==2078== Ratios:
==2078==   guest instrs : SB entered  = 296 : 10
==2078==        IRStmts : SB entered  = 892 : 10
==2078==        IRStmts : guest instr = 30 : 10
==2078== 
==2078== Exit code:       0
