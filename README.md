# Token Reel Machine

A play-money reel cabinet, which calculates its exact odds and checks that each reel lands where
intended. So far it prints the odds of a machine, such as machines/orchard.reels.
