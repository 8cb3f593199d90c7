# membership

A Stet package that steers a consensus group from its current voters to a desired set.
