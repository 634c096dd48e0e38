;;; The words of lyric.txt, in the format of the CMU Pronouncing Dictionary.
a AH0
a(2) EY1
and AH0 N D
bed B EH1 D
behind B IH0 HH AY1 N D
broken B R OW1 K AH0 N
cages K EY1 JH IH0 Z
cold K OW1 L D
give G IH1 V
go G OW1
gold G OW1 L D
gutters G AH1 T ER0 Z
hold HH OW1 L D
i AY1
impatience IH0 M P EY1 SH AH0 N S
in IH0 N
it's IH1 T S
keeping K IY1 P IH0 NG
kept K EH1 P T
last L AE1 S T
leave L IY1 V
left L EH1 F T
letter L EH1 T ER0
light L AY1 T
line L AY1 N
live L AY1 V
live(2) L IH1 V
me M IY1
my M AY1
never N EH1 V ER0
night N AY1 T
nowhere N OW1 W EH2 R
old OW1 L D
on AA1 N
overflow OW2 V ER0 F L OW1
pages P EY1 JH IH0 Z
paper P EY1 P ER0
past P AE1 S T
radio R EY1 D IY0 OW2
rattles R AE1 T AH0 L Z
read R EH1 D
read(2) R IY1 D
road R OW1 D
says S EH1 Z
sleeping S L IY1 P IH0 NG
slow S L OW1
so S OW1
station S T EY1 SH AH0 N
stone S T OW1 N
streetlight S T R IY1 T L AY2 T
stutters S T AH1 T ER0 Z
that DH AE1 T
the DH AH0
there's DH EH1 R Z
this DH IH1 S
tide T AY1 D
time T AY1 M
to T UW1
token T OW1 K AH0 N
told T OW1 L D
town T AW1 N
train T R EY1 N
turn T ER1 N
underneath AH2 N D ER0 N IY1 TH
we W IY1
were W ER1
what W AH1 T
will W IH1 L
wind W IH1 N D
wind(2) W AY1 N D
with W IH1 DH
you Y UW1
your Y AO1 R
