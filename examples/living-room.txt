# Nine prints over a sofa, between a door and a floor lamp.

[wall]
units = in
size = 168 x 108
center = 96          # over the middle of the sofa
eye level = 62
gap = 2
weight limit = 15
studs = 12 every 16

[obstacle Door]
left = 0
bottom = 0
size = 34 x 82
clearance = 4

[obstacle Switch]
left = 39
bottom = 46
size = 4 1/2 x 4 1/2

[obstacle Sofa]
left = 54
bottom = 0
size = 84 x 32
clearance = 6

[obstacle Lamp]
left = 146
bottom = 0
size = 14 x 64

[frame Harbor at dawn]
size = 24 x 36
weight = 18
drop = 10
wire span = 21
wire length = 24
hook length = 1

[frame Salt marsh]
size = 24 x 18
weight = 8
drop = 6
hooks = 2
hook spacing = 10
wire span = 21
wire length = 23
hook length = 1

[frame Lighthouse]
size = 16 x 20
weight = 5
drop = 6
wire span = 13
wire length = 15
hook length = 3/4

[frame Old pier]
size = 20 x 16
weight = 16
drop = 3
hooks = 2
hook spacing = 14

[frame Dunes]
size = 14 x 11
weight = 2.5
drop = 4
wire span = 11
wire length = 12

[frame Gulls]
size = 11 x 14
weight = 2.5
drop = 1/2

[frame Boathouse]
size = 12 x 12
weight = 2
drop = 1/2

[frame Shells]
size = 8 x 10
weight = 1
drop = 1/2

[frame Low tide]
size = 10 x 8
weight = 1
drop = 1/2
