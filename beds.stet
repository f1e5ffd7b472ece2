// Fits successive plantings into garden beds, for a planner that's written in C.
