# Sweater Sizes Master Pattern

An HTTP service that merges corrections to single sizes into one multi-size knitting pattern.
