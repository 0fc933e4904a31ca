# A zine's cover, copied from a copy for ten issues. Lengths are millimeters from the top left.
page 74 105

box  border   at 5 5 size 64 95 width 0.8
gray sky      at 8 8 size 58 50 tone 30
dot  sun      at 37 33 size 14
line "ray 1"  from 45.8 34.9 to 58.5 37.6 width 0.1
line "ray 2"  from 41.9 40.5 to 49.0 51.5 width 0.15
line "ray 3"  from 35.1 41.8 to 32.4 54.5 width 0.2
line "ray 4"  from 29.5 37.9 to 18.5 45.0 width 0.25
line "ray 5"  from 28.2 31.1 to 15.5 28.4 width 0.3
line "ray 6"  from 32.1 25.5 to 25.0 14.5 width 0.4
line "ray 7"  from 38.9 24.2 to 41.6 11.5 width 0.6
line "ray 8"  from 44.5 28.1 to 55.5 21.0 width 0.9

gray "step 15" at 8 61 size 10 10 tone 15
gray "step 35" at 20 61 size 10 10 tone 35
gray "step 50" at 32 61 size 10 10 tone 50
gray "step 65" at 44 61 size 10 10 tone 65
gray "step 85" at 56 61 size 10 10 tone 85

line "wave 1" from 8 75.0 to 66 75.0 width 0.35
line "wave 2" from 8 75.6 to 66 75.6 width 0.35
line "wave 3" from 8 76.4 to 66 76.4 width 0.35
line "wave 4" from 8 77.5 to 66 77.5 width 0.35
line "wave 5" from 8 79.1 to 66 79.1 width 0.35
line "wave 6" from 8 81.5 to 66 81.5 width 0.35

dot  "star 1" at 11 91 size 0.2
dot  "star 2" at 16 91 size 0.3
dot  "star 3" at 21 91 size 0.45
dot  "star 4" at 26 91 size 0.7
dot  "star 5" at 31 91 size 1.2
box  "window 1" at 40 90.5 size 1 1 width 0.3
box  "window 2" at 46 90.25 size 1.5 1.5 width 0.3
box  "window 3" at 52 89.75 size 2.5 2.5 width 0.3
box  "window 4" at 58 89 size 4 4 width 0.3

fax photo
copier worn times 3
copier light
copier worn skew 1.2 times 2
fax standard
copier dark times 2
