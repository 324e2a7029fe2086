# shardmove
Moves a range of keyed data from one owner to another while writes continue.
