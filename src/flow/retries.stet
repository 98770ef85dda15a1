// A `get` that is tried again.
part of flow
