[wall]
units = in          # inches and pounds, or cm for centimeters and kilograms
size = 120 x 96     # width x height
gap = 2
weight limit = 15
studs = 12 every 16

[obstacle Sofa]
left = 18
bottom = 0
size = 84 x 32

[frame Harbor at dawn]
size = 24 x 36
weight = 18
drop = 10           # from the frame's top down to its wire's ends
wire span = 21
wire length = 24 1/2

[frame Old pier]
size = 16 x 20
weight = 16
drop = 2            # from the frame's top down to its hooks
hooks = 2
hook spacing = 6

[frame Gulls]
size = 16 x 20
weight = 5
drop = 1
