home, home score, away, away score, venue
Otters, 4, Badgers, 0
Otters, 3, Moles, 1
Herons, 2, Foxes, 1
Foxes, 2, Otters, 1
Foxes, 3, Badgers, 0
Badgers, 2, Moles, 1
Herons, 1, Otters, 1, neutral
Badgers, 1, Foxes, 2
Kestrels, 5, Wrens, 0
Wrens, 2, Swifts, 2
