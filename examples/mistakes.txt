card: Shed
codes: 1 2 3 4 5

card: Worn key
direction: handle to tip
measurements: 0.298 0.320 0.245 0.260 0.275
