# cleancuts
Finds where a list can be divided without separating related items, and for other cuts says exactly
which keys would have to be carried across.
