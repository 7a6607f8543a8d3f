expect [70, 71, 105, 106].map(spent => Passage.leg(:anadyr).stars(spent)) == [3, 2, 2, 1]

// The hints take 86 breath on Ice 9, so its par is 105.
expect [105, 106, 157, 158].map(spent => Passage.ice(9).stars(spent)) == [3, 2, 2, 1]

// Saved progress is found by these.
expect Passage.leg(:icy_cape).key() == "icy_cape" and Passage.ice(426).key() == "ice_426"
