# Grid responsive water heater
A TCP server that plays one hot water tank. SPEC.md says what it's for.
