# order-parts

Orders the parts for a file of repairs. SPEC.md says what it has to do.
