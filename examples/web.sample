# NUMBER [ARG]... [xCOUNT]
0 5 x4000
1 5 x3000
202 0x7f00 0x80 x1500
202 0x7f00 0x81 x1000
257 3 0x7f10 0o2000000 x400
9 0 4096 3 x90
257 3 0x7f10 0o101 x10
