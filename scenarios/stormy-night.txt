# Three scanners and a storm in Marrow County.
contest Mayor Okafor Lindqvist Reyes
contest Levy Yes No

layout town Mayor Levy
layout rural Levy
layout overseas Mayor

scanner Ash   60 town rural
scanner Birch 60 town
scanner Cedar 90 town

batch 1 town 120
batch 2 town 400
batch 3 town 150
batch 4 rural 80 actual 79  # The intake record is wrong.
batch 5 town 240
batch 6 overseas 12         # No scanner reads this layout.

delay 1s 8s
loss 10%
repeats 5%

at 0s    misread Ash
at 1m10s stall Ash 2m       # Ash finishes batch 1, but nobody hears of it.
at 3m    misfeed Cedar
at 4m    jam Birch 3m
