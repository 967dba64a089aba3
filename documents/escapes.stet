// Keeps ordinary text apart from the placeholders that are written among it. What looks like one
// gets a ! after its <, and so does what looks escaped already, so that it can be undone.

pub type Kind = id | time

// What a snapshot's text means, from just after a < up to the next one.
type Tail = placeholder(kind: Kind, digits: Str, rest: Str) | ordinary(Str)

// Reads a tail such as "id 12> and so on".
fn as_placeholder(tail: Str) -> Tail? {
  (inside, rest) = tail.cut('>')
  (word, after_word) = inside.cut(' ')
  digits = try after_word
  if digits.is_empty() or not digits.bytes.all(byte => byte.is_digit()) { return none }
  :placeholder(try Kind.from_name(word), digits, try rest)
}

fn is_lookalike(tail: Str) -> Bool { as_placeholder(tail.trim_start_chars("!")) is not none }

fn escape_tail(tail: Str) -> Text {
  if is_lookalike(tail) { "!" + tail } else { tail }
}

// No ordinary text passes for a placeholder, or for other ordinary text.
pub proof fn escaped_tail_reads_back(tail: Str) {
  claim read_tail(escape_tail(tail)) is :ordinary(text) and text == tail
}

fn read_tail(tail: Str) -> Tail {
  if tail.strip_prefix("!") is some(unescaped) and is_lookalike(unescaped) {
    return :ordinary(unescaped)
  }

  as_placeholder(tail) else :ordinary(tail)
}

// Turns "<id 1>" into "<!id 1>", that into "<!!id 1>" and so on, anywhere in the text.
pub fn escape(text: Str) -> Text {
  (head, tails) = text.cut('<')
  var escaped: Text = head
  for tail in (tails else return escaped).split('<') {
    escaped.add("<")
    escaped.add(escape_tail(tail))
  }

  escaped
}

// Undoes `escape`, and replaces each real placeholder, given its kind and its digits.
pub fn fill_in<E>(text: Str, original: fn(Kind, Str) -> Text fails E) -> Text fails E {
  (head, tails) = text.cut('<')
  var filled: Text = head
  for tail in (tails else return filled).split('<') {
    match read_tail(tail) {
      :placeholder(kind, digits, rest) => filled.add(original(kind, digits) + rest)
      :ordinary(unescaped) => filled.add("<" + unescaped)
    }
  }

  filled
}

// A number's placeholder is an object with one member, as in {"<id>":1}. This is the member's name.
pub fn Kind.member_name(self) -> Text { "<{@name}>" }

// Undoes `member_name`.
pub fn kind_named(name: Str) -> Kind? {
  Kind.from_name(try (try name.strip_prefix("<")).strip_suffix(">"))
}

// The texts that can pass for a placeholder as a whole: the name of an object's only member, if
// that's a number, and a string value.
pub type Whole = lone_name | string

fn Whole.is_lookalike(self, text: Str) -> Bool {
  tail = text.strip_prefix("<") else return false
  match self {
    :lone_name => tail.trim_start_chars("!") is "id>" | "time>"
    :string => tail.trim_start_chars("!") == "ignored>"
  }
}

// Turns a lookalike such as "<id>" into "<!id>", that into "<!!id>" and so on.
pub fn escape_whole(whole: Whole, take text: Text) -> Text {
  if whole.is_lookalike(text) { "<!" + text[1..] } else { text }
}

// Undoes `escape_whole`, or returns none if the text has no such escape.
pub fn unescape_whole(whole: Whole, text: Str) -> Text? {
  if not whole.is_lookalike(text) { return none }
  "<" + (try text.strip_prefix("<!"))
}

// No ordinary object passes for a placeholder, or for another ordinary object.
pub proof fn escaped_name_reads_back(name: Str) {
  escaped = escape_whole(:lone_name, name)

  claim kind_named(escaped) is none
  claim (unescape_whole(:lone_name, escaped) else escaped) == name
}

// No ordinary string passes for an ignored value, or for another ordinary string.
pub proof fn escaped_string_reads_back(text: Str) {
  escaped = escape_whole(:string, text)

  claim escaped != "<ignored>"
  claim (unescape_whole(:string, escaped) else escaped) == text
}
