Verse 1: AABB
  The [last]0 train rattles [past]0 the old stone [station]1,
  I read your letter with a [slow]2 [impatience]1.
  The streetlight [stutters]3 and the [gutters]3 [overflow]2,
  I [live]4 on what you [give]4 me, and [there's]5 [nowhere]5 left to [go]2.

Chorus: AABB
  So [hold]6 me in the [cold]6 [night]7,
  you [told]6 me we were [gold]6 [light]7.
  The [tide]7 will turn, the [road]6 will [wind]8,
  and leave this town [behind]8.

Verse 2: AABB
  I [kept the pages]9 that I never [read]10,
  [paper cages]9 underneath my [bed]10.
  Zoomba, says the radio, it's [keeping time]11,
  a [broken]12 [token]12 on a [sleeping line]11.

Chorus: AABB (a repeat)
  So [hold]6 me in the [cold]6 [night]7,
  you [told]6 me we were [gold]6 [light]7.
  The [tide]7 will turn, the [road]6 will [wind]8,
  and leave this town [behind]8.

last / past: perfect internal rhyme, scoring 100
station / impatience: near end rhyme, scoring 195
stutters / gutters: perfect internal rhyme, scoring 200
slow / overflow: perfect internal rhyme, scoring 100
live / give: perfect internal rhyme, scoring 100
there's / nowhere: near internal rhyme, scoring 90
overflow / go: perfect end rhyme, scoring 100
hold / cold: perfect internal rhyme, scoring 100
hold / told: perfect internal rhyme, scoring 100
cold / told: perfect internal rhyme, scoring 100
hold / gold: perfect internal rhyme, scoring 100
told / gold: perfect internal rhyme, scoring 100
cold night / gold light: perfect end rhyme, scoring 200
night / tide: near internal rhyme, scoring 89
light / tide: near internal rhyme, scoring 89
cold / road: near internal rhyme, scoring 88
told / road: near internal rhyme, scoring 88
gold / road: near internal rhyme, scoring 88
tide / wind: near internal rhyme, scoring 88
tide / behind: near internal rhyme, scoring 88
wind / behind: perfect end rhyme, scoring 100
kept the pages / paper cages: near internal rhyme, scoring 346
read / bed: perfect end rhyme, scoring 100
wind / time: near end rhyme, scoring 87
behind / time: near end rhyme, scoring 87
broken / token: perfect internal rhyme, scoring 200
behind / line: near end rhyme, scoring 91
keeping time / sleeping line: near end rhyme, scoring 293
no pronunciation: zoomba
