// Text that is stored.
part of flow
