# optics

Lenses, prisms and traversals: composable ways to read and update parts of nested immutable values.
