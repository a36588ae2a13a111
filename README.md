# phragmen

Orders candidates from approval ballots by Phragmén's load-sharing method, in exact fractions.
