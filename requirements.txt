# Only the standard library is used.
# files: src/scopes.py src/nodes.py src/rewrites.py src/named_choices.py src/imports.py src/classes.py src/enumerations.py src/constructors.py src/iterators.py src/exports.py src/stages.py
