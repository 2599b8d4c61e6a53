# flock

A command that turns a poultry grower's daily records into a running ledger.
