# A client's favorite where they pointed, a triptych, and two loose prints.

[wall]
units = in
size = 120 x 96
gap = 2
weight limit = 15

[frame Lighthouse]
size = 16 x 20
weight = 5
drop = 2
left = 52
top = 56

[set Bay]
align = bottom

[frame Morning]
size = 12 x 16
weight = 3
drop = 1
set = Bay

[frame Noon]
size = 20 x 20
weight = 6
drop = 2
set = Bay

[frame Evening]
size = 12 x 16
weight = 3
drop = 1
set = Bay

[frame Gulls]
size = 11 x 14
weight = 2.5
drop = 1/2

[frame Shells]
size = 12 x 12
weight = 2
drop = 1/2
