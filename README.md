# reuse
A Stet package that profiles how many different keys pass between repeat uses of the same key.
