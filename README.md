# Platform Crane Lift Plan
A terminal program for planning a crane lift across an offshore deck.
