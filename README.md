# Switches That Fail Both Ways

Compares arrangements of door sensors by their exact odds of missing an opening and of tripping
needlessly.
