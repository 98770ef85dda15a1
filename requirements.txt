# Only the standard library is used.
