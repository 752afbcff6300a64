# Pause, Switch and Resume

A TCP relay that moves live client sessions from one database worker to another, between transactions. SPEC.md describes it.
