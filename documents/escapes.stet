// Keeps ordinary text apart from the placeholders that are written among it. What looks like one
// gets a ! after its <, and so does what looks escaped already, so that it can be undone.

pub type Kind = id | time

// What a snapshot's text means, from just after a < up to the next one.
type Tail = placeholder(kind: Kind, digits: Str, rest: Str) | ordinary(Str)

// Reads a tail such as "id 12> and so on".
fn as_placeholder(tail: Str) -> Tail? {
  (inside, rest) = tail.cut('>')
  (word, after_word) = inside.cut(' ')
  digits = try after_word
  if digits.is_empty() or not digits.bytes.all(byte => byte.is_digit()) { return none }
  :placeholder(try Kind.from_name(word), digits, try rest)
}

fn is_lookalike(tail: Str) -> Bool { as_placeholder(tail.trim_start_chars("!")) is not none }

fn escape_tail(tail: Str) -> Text {
  if is_lookalike(tail) { "!" + tail } else { tail }
}

// No ordinary text passes for a placeholder, or for other ordinary text.
pub proof fn escaped_tail_reads_back(tail: Str) {
  claim read_tail(escape_tail(tail)) is :ordinary(text) and text == tail
}

fn read_tail(tail: Str) -> Tail {
  if tail.strip_prefix("!") is some(unescaped) and is_lookalike(unescaped) {
    return :ordinary(unescaped)
  }

  as_placeholder(tail) else :ordinary(tail)
}

// Turns "<id 1>" into "<!id 1>", that into "<!!id 1>" and so on, anywhere in the text.
pub fn escape(text: Str) -> Text {
  (head, tails) = text.cut('<')
  var escaped: Text = head
  for tail in (tails else return escaped).split('<') {
    escaped.add("<")
    escaped.add(escape_tail(tail))
  }

  escaped
}

// Undoes `escape`, and replaces each real placeholder, given its kind and its digits.
pub fn fill_in<E>(text: Str, original: fn(Kind, Str) -> Text fails E) -> Text fails E {
  (head, tails) = text.cut('<')
  var filled: Text = head
  for tail in (tails else return filled).split('<') {
    match read_tail(tail) {
      :placeholder(kind, digits, rest) => filled.add(original(kind, digits) + rest)
      :ordinary(unescaped) => filled.add("<" + unescaped)
    }
  }

  filled
}

// These are about an object whose only member is a number, as in {"<id>":1}.

// Returns the kind of placeholder that the object is, if its member has this name.
pub fn kind_named(name: Str) -> Kind? {
  Kind.from_name(try (try name.strip_prefix("<")).strip_suffix(">"))
}

fn is_lookalike_name(name: Str) -> Bool {
  name.strip_prefix("<") is some(tail) and tail.trim_start_chars("!") is "id>" | "time>"
}

// Turns "<id>" into "<!id>", that into "<!!id>" and so on.
pub fn escape_name(name: Str) -> Text {
  if is_lookalike_name(name) { "<!" + name[1..] } else { name }
}

pub fn unescape_name(name: Str) -> Text {
  if is_lookalike_name(name) and name.strip_prefix("<!") is some(tail) { "<" + tail } else { name }
}

// No ordinary object passes for a placeholder, or for another ordinary object.
pub proof fn escaped_name_reads_back(name: Str) {
  claim kind_named(escape_name(name)) is none
  claim unescape_name(escape_name(name)) == name
}

// These are about a whole string, which is how an ignored value is shown.

pub const ignored = "<ignored>"

fn is_like_ignored(text: Str) -> Bool {
  text.strip_prefix("<") is some(tail) and tail.trim_start_chars("!") == "ignored>"
}

// Turns "<ignored>" into "<!ignored>", that into "<!!ignored>" and so on.
pub fn escape_ignored(text: Str) -> Text {
  if is_like_ignored(text) { "<!" + text[1..] } else { text }
}

pub fn unescape_ignored(text: Str) -> Text {
  if is_like_ignored(text) and text.strip_prefix("<!") is some(tail) { "<" + tail } else { text }
}

// No ordinary string passes for an ignored value, or for another ordinary string.
pub proof fn escaped_string_reads_back(text: Str) {
  claim escape_ignored(text) != "<ignored>"
  claim unescape_ignored(escape_ignored(text)) == text
}
