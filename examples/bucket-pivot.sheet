# Bucket pivot, before the finishing cut.
alignment 0.030
expansion part=11.7 gauge=11.5
bar front=-150 back=1100 skim=0.020

hole left at=0 length=90 min=130.000 max=130.063 taper=0.025 ovality=0.020
temperature part=24 gauge=21
diameter 10  0 130.036
diameter 10 90 130.039
diameter 80  0 130.033
diameter 80 90 130.038
center 10 0.102 -0.048
center 45 0.104 -0.050
center 80 0.105 -0.049

hole middle at=420 length=90 min=130.000 max=130.063 taper=0.025 ovality=0.020
temperature part=31 gauge=21
diameter 10  0 129.841
diameter 10 90 129.846
diameter 80  0 129.838
diameter 80 90 129.844
center 10 0.121 -0.057
center 45 0.124 -0.060
center 80 0.123 -0.058

hole right at=840 length=90 min=130.000 max=130.063 taper=0.025 ovality=0.020
bush min=132.000 max=132.063
temperature part=24 gauge=21
diameter 10  0 130.212
diameter 10 90 130.220
diameter 80  0 130.207
diameter 80 90 130.216
center 10 0.139 -0.066
center 45 0.138 -0.069
center 80 0.142 -0.068
