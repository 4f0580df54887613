[letters]
i 1 dotted
l 50
c 100
d 500
m 1000
e 0
o 0
w 0

[words]
old 1 quality
cool 1 quality
mild 1 quality
mill 1 place
well 1 place
dome 1 place
o 1

[patterns]
<quality> <place>
o <quality> <place>

[adjustments]
add i
subtract ill
