# progress
Counts outstanding work in a graph of stages and loops, and works out which times each stage has finished with.
