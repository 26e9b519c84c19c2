# A quarter peal of Grandsire Doubles, 1,260 changes, with the tenor covering.
weights 4 5 6 8 11 15
handstroke gap
method grandsire 5 3,1.5.1.5.1 bob 3.1 single 3.123

# The ringers learn their bells.
123456
repeat 7

# Ten extents, each of which has all 120 orders, and then 60 changes more.
ring grandsire pbpbps 20
ring grandsire pb 3

repeat 2
