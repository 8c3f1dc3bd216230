# Back pay
A TCP server that recalculates past weeks' pay after backdated changes. So far it only reads batches.
