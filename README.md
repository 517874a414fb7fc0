# Inflight chain journal

A TCP server that remembers which descriptor chains a storage backend has in flight. SPEC.md describes it.
