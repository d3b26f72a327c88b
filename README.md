# Priority Bandwidth Splitter

A UDP service that divides each congestion estimate among a sender's media streams.
