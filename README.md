# Same Revision, Whole Sweater

`sweater` delivers revised knitting programs to machine folders only at points where every panel of a garment will still match.
