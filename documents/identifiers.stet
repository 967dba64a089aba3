// Decides what's an identifier in JSON text, and which identifiers are the same.

import ./uuids

// Two identifiers are the same if their keys are.
pub fn key_of(text: Str) -> Text {
  if uuids.is_uuid(text) { text.lower_ascii() } else { text }
}

// A service sends these for an identifier that it never filled in, so they're ordinary data.
pub fn is_unset(text: Str) -> Bool { text.is_empty() or text == uuids.zeros }

// Whether a string in a listed member is one whole identifier. If it has a UUID and more, then just
// the UUID is, so that it matches the same UUID anywhere else.
pub fn is_whole(text: Str) -> Bool {
  not is_unset(text) and (uuids.is_uuid(text) or not uuids.has_uuid(text))
}
