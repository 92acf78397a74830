# lineage

Reads a file of culture transfer labels, and reports the malformed ones.
