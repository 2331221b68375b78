# Outings

Groups a table of photo records into trips, occasions and bursts.
