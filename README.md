# branches

A Stet package that grows trees, roots and veins toward scattered points, by space colonization.
