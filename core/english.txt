# Similar sounds of American English, in the symbols of the CMU Pronouncing Dictionary.

vowels AA AE AH AO AW AY EH ER EY IH IY OW OY UH UW
consonants B CH D DH F G HH JH K L M N NG P R S SH T TH V W Y Z ZH

# Vowels that singers bend into each other.
similar 90 AA AO
similar 70 IH IY
similar 70 UH UW
similar 60 AH IH
similar 60 EH IH
similar 60 AH UH
similar 60 AH ER
similar 50 AA AH
similar 50 AE EH
similar 50 EH EY
similar 50 AO OW
similar 50 AY OY

# Consonants that differ only in voicing.
similar 80 S Z
similar 80 F V
similar 80 TH DH
similar 80 SH ZH
similar 80 CH JH
similar 70 P B
similar 70 T D
similar 70 K G

# Consonants that are made in the same way.
similar 80 M N NG
similar 60 P T K
similar 60 B D G
similar 60 F TH S SH
similar 60 V DH Z ZH
similar 60 CH SH
similar 60 JH ZH
similar 40 P T K B D G
similar 40 F TH S SH V DH Z ZH CH JH
similar 40 L R

# Consonants that are hardly missed when only one of two endings has them.
droppable 60 S Z
droppable 30 T D

# Words that are sung without stress, unless they end a line.
weak a an the and or but nor so as if than that
weak at by for from in of on to with
weak i me my you your he him his she her it its we us our they them their
weak am is are was were be been has have had do does did can could will would shall should
weak i'm i'll i've i'd you're you'll you've it's he's she's we're we'll we've they're

# Words that make labels on a sheet, as in "Verse 2:" and "(Chorus)".
section intro verse pre-chorus prechorus chorus post-chorus hook refrain bridge outro
