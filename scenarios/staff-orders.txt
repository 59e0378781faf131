# Staff step in while two scanners have a bad night.
contest Levy Yes No
layout town Levy
layout rural Levy

scanner Ash   60 town rural
scanner Birch 60 town

batch 1 town 40
batch 2 town 60
batch 3 rural 30

at 0s    misread Ash
at 1m    stall Ash 80s   # Ash's bad scan of batch 1 is delayed,
at 1m11s rescan 1        # so staff have it rescanned.
at 1m15s move 3 Birch    # Birch doesn't have the rural layout.
at 3m    misfeed Ash
at 3m    divide 2
at 3m40s outage Birch 3m
at 6m    cut Ash 30s
at 7m    speed Ash 6
at 7m    move 1 Ash
