# Only the standard library is used.
# files: src/scopes.py
