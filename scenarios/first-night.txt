contest Levy Yes No
layout town Levy

scanner Ash   60 town
scanner Birch 60 town

batch 1 town 120
batch 2 town 80 actual 79  # The intake record is wrong.

at 1m jam Ash 2m
