# speedcap
Speed caps for mobile robots that share a floor with people, from measured stopping distances.
