# Resilient multipath bucket table

An HTTP service that maps flows onto next hops through a saved table of buckets.
