# Boom foot, after the finishing cut. Lengths are in mm, angles in degrees, temperatures in °C.
alignment 0.030
expansion part=11.7 gauge=11.5

hole left-outer at=0 length=90 min=130.000 max=130.063 taper=0.025 ovality=0.020
temperature part=27.5 gauge=21
diameter 10  0 130.041
diameter 10 90 130.044
diameter 80  0 130.038
diameter 80 90 130.043
center 10 0.102 -0.048
center 45 0.106 -0.051
center 80 0.105 -0.047

hole left-inner at=420 length=90 min=130.000 max=130.063 taper=0.025 ovality=0.020
temperature part=33 gauge=21.5
diameter 10  0 130.046
diameter 10 90 130.049
diameter 80  0 130.407
diameter 80 90 130.051
center 10 0.125 -0.060
center 45 0.121 -0.057
center 80 0.128 -0.063

hole right-inner at=900 length=90 min=130.000 max=130.063 taper=0.025 ovality=0.020
temperature part=38 gauge=22
diameter 10  0 129.941
diameter 10 90 129.945
diameter 80  0 129.944
diameter 80 90 129.942
center 10 0.147 -0.012
center 45 0.151 -0.015
center 80 0.149 -0.018

hole right-outer at=1320 length=90 min=130.000 max=130.063 taper=0.025 ovality=0.020
temperature part=41 gauge=22
diameter 10  0 130.071
diameter 10 90 130.074
diameter 80  0 130.103
diameter 80 90 130.106
center 10 0.166 -0.079
center 45 0.171 -0.083
center 80 0.169 -0.081
