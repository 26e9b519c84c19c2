# A false touch of Grandsire Doubles. It comes round after 60 changes, and then rings them again.
weights 4 5 6 8 11 15
handstroke gap
method grandsire 5 3,1.5.1.5.1 bob 3.1 single 3.123
123456
repeat 7
ring grandsire pb 6
repeat 2
