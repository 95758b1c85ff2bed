# Two nerve cells, 1 to 4 and 5 to 7, which the software ran together at 4 and 5.
link 1 2 0.95
link 2 3 0.9
link 3 4 0.85
link 2 4 0.7
link 4 5 0.6
link 5 6 0.9
link 6 7 0.8

# A branch of the first, which it missed.
link 8 9 0.9
link 1 8 0.4
link 2 8 0.2
link 7 9 0.1

# A speck that touches nothing.
fragment 10
