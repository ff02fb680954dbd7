# A made-up blank, in inches. Take your own figures from its maker.
tolerance: 0.002
max step: 4
cuts: 5
spacing from handle: 0.231 0.387 0.543 0.699 0.855

code 0: 0.335
code 1: 0.320
code 2: 0.305
code 3: 0.290
code 4: 0.275
code 5: 0.260
code 6: 0.245
