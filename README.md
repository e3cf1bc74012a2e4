# What to Repair First

A Stet package that orders the repair or building of edges, so that waiting nodes are connected to a source with the least total weighted delay.
