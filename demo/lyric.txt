[Verse 1]
The last train rattles past the old stone station,
I read your letter with a slow impatience.
The streetlight stutters and the gutters overflow,
I live on what you give me, and there's nowhere left to go.

[Chorus]
So hold me in the cold night,
you told me we were gold light.
The tide will turn, the road will wind,
and leave this town behind.

[Verse 2]
I kept the pages that I never read,
paper cages underneath my bed.
Zoomba, says the radio, it's keeping time,
a broken token on a sleeping line.

[Chorus]
So hold me in the cold night,
you told me we were gold light.
The tide will turn, the road will wind,
and leave this town behind.
