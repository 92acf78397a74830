# lineage

Reads a file of culture transfer labels, and prints their family tree.
