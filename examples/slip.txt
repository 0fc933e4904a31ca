page 60 40
line "sign here" from 5 30 to 55 30 width 0.12
box  tick  at 5 5  size 1.2 1.2 width 0.35
dot  stop  at 12 6 size 0.2
gray shade at 20 5 size 35 15 tone 20

copier office
fax standard skew 1
copier dark times 2
