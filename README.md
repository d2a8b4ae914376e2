# The Dragon Counts Aloud

A web page in which a dragon's counting becomes music. SPEC.md has the brief.
