# A sign-up card. Lengths are millimeters from the top left.
page 105 74

gray "title bar"       at 6 6    size 93 9 tone 100
gray "pale band"       at 6 18   size 93 9 tone 20
line "name rule"       from 10 25 to 60 25 width 0.3
box  "member number"   at 66 19.5 size 30 6 width 0.3

box  "table"           at 6 31   size 58 21 width 0.6
line "hairline row"    from 6 38 to 64 38 width 0.09
line "thin row"        from 6 45 to 64 45 width 0.18
line "column"          from 26 31 to 26 52 width 0.3

gray "office use"      at 69 31  size 30 9 tone 48
gray "stamp area"      at 69 43  size 30 9 tone 70

box  "large tick box"  at 6 56   size 4 4 width 0.3
box  "small tick box"  at 14 57  size 2 2 width 0.3
box  "tiny tick box"   at 20 57.4 size 1.2 1.2 width 0.35
dot  "bullet"          at 28 58  size 1.5
dot  "period"          at 32 58  size 0.5
dot  "speck"           at 35 58  size 0.2
line "signature"       from 45 60 to 99 60 width 0.14
line "cut here"        from 88 58 to 99 54 width 0.2

line "upper rule"      from 6 66 to 99 66 width 0.5
line "lower rule"      from 6 66.85 to 99 66.85 width 0.4

copier office
fax fine
copier worn
fax standard
copier dark times 2
