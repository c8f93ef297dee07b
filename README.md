# piggyback

An erasure code that fetches fewer bytes than Reed-Solomon to replace a failed server.
