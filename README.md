# Credits for a Coproduction

An HTTP service that builds and releases an animated film's credits for each territory.
