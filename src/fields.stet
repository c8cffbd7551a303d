// A field is a part of a text that may be a secret, or may hold one.
import ./escapes { Escaping, Span }
import ./verdicts { Match }

pub type Name =
  | written(Span)
  | implied(Text)  // by the field's position, as the password of an address is
  | awaited        // by the list that it's an item of, or by a name on an earlier line
  | unnamed

pub type Kind =
  | secret      // already known to be one, as a password or a sensitive option's value is
  | setting     // a secret if the list matches its name
  | member      // a secret if its place is sensitive, as a string in a document is
  | number      // a member that needs quotes if it's changed
  | block(Int)  // a member on the lines below its name, and how far the first is indented
  | container   // never a secret itself, but opened for those inside it
  | no_secret   // true, false, null or empty brackets, where a secret would have been
  | key         // only a name, whose value is still to be read
  | excepted    // what an exception keeps, which is left to be read as any other text is

pub data Field {
  name: Name,
  value: Span,
  escaping: Escaping,
  kind: Kind,
  matches: List<Match> = [],  // of all the ways to read its name
}

// Where a value is, inside any quotes, and how it's escaped there.
pub data Value { span: Span, escaping: Escaping }

pub fn Value.named(self, name: Span, kind: Kind) -> Field {
  Field { name: :written(name), value: @span, escaping: @escaping, kind }
}

// The parts of an address or a login, which are known by where they stand.
pub fn user_at(value: Span, escaping: Escaping) -> Field {
  Field { name: :implied("user"), value, escaping, kind: :setting }
}

pub fn password_at(value: Span, escaping: Escaping) -> Field {
  Field { name: :implied("password"), value, escaping, kind: :secret }
}
