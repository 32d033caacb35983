.tally .status { white-space: normal; overflow-wrap: anywhere }
