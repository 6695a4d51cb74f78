// For a JSON field that may be null, in a record whose other fields mustn't be. Such a record says
// `null_is_none = false`, so that a plain `T?` may be left out, but is refused if it's null.

// The outer optional is none if the field is left out, and the inner one if it's null.
pub type Nullable<T> = T??

// A null means the same as a field that's left out.
pub fn value_of<T: Plain>(field: Nullable<T>) -> T? {
  if field is some(some(value)) { value } else { none }
}

// A value that's none is left out, and never written as null.
pub fn field_for<T: Plain>(value: T?) -> Nullable<T> {
  if value is some(given) { some(some(given)) } else { none }
}
