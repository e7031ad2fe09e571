# Match event correction ingester

An HTTP service that reads a provider's feed of football events, and keeps each player's statistics
in step with the provider's corrections.
