;;; The pronunciations that the tests use.
a AH0
a(2) EY1
are AA1 R
arms AA1 R M Z
bat B AE1 T
be B IY1
bed B EH1 D
blue B L UW1
cat K AE1 T
city S IH1 T IY0
cold K OW1 L D
day D EY1
dog D AO1 G
eternity IH0 T ER1 N AH0 T IY0
fellow F EH1 L OW2
gold G OW1 L D
hat HH AE1 T
heavy HH EH1 V IY0
hmm HH M
hold HH OW1 L D
holding HH OW1 L D IH0 NG
it IH1 T
know N OW1
lead L EH1 D
lead(2) L IY1 D
light L AY1 T
line L AY1 N
low L OW2
me M IY1
mellow M EH1 L OW2
mine M AY1 N
need N IY1 D
night N AY1 T
palms P AA1 M Z
poet P OW1 IH0 T
read R IY1 D
read(2) R EH1 D
rhyme R AY1 M
running R AH1 N IH0 NG
sea S IY1
singing S IH1 NG IH0 NG
sweaty S W EH1 T IY0
the DH AH0
the(2) DH IY1
time T AY1 M
told T OW1 L D
tonight T AH0 N AY1 T
