# A worker gives up the network as well. Allowing the rest undoes none of its parent's rules.
errno 1 41-50
default allow
