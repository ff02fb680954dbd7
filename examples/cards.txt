card: Front door
direction: handle to tip
codes: 3 5 2 6 4

card: Workshop
direction: tip to handle
measurements: 0.321 0.289 .260 0.277 0.335
