// Where.
part of flow
