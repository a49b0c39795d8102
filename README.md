# Printed Take Lookup

An HTTP service on Postgres that answers a film crew's continuity questions from circled takes.
