// Finds the beats in a street recording whose tempo drifts, and suggests practice loops.
