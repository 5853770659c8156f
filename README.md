# spells

Stores a greenhouse's temperature history as succinct Cartesian trees, and finds unbroken warm or
cold spells for any threshold.
