// Finds the user and the password in a connection address. Real addresses often break the rules for
// URLs, so this accepts more than lib's url does.
import ./escapes { Escaping, Span }
import ./fields { Field }
import ./runs { blanks, first_line, first_word }

const host_ends = ascii_set("/?#\" \t\r\n")
const quotes = ascii_set("\"'")
const digits = ascii_set("0123456789")

// Returns the credentials that begin at `at`, or just after a marker there, such as "://".
pub fn credentials_at(text: [u8], at: Int) -> List<Field> {
  if text[at..].starts_with("://") { return url_credentials(text, at + "://".size) }
  if text[at..].starts_with(":thin:") { return oracle_credentials(text, at + ":thin:".size) }
  if at == 0 or blanks.has(text[at - 1]) { mysql_credentials(text, at) } else { [] }
}

// scheme://user:password@host
fn url_credentials(text: [u8], start: Int) -> List<Field> {
  size = url_credentials_size(text[start..]) else return []
  split_credentials(text, Span { start, end: start + size }, ':', :percent)
}

fn url_credentials_size(address: [u8]) -> Int? {
  authority = address[..address.find_in_or_end(host_ends)]
  (user, password) = authority.cut(':')

  // These begin with a host: "[::1]/a@b", "a,b://c@d", "db;user=a@b" and "db:1433;user=a@b".
  if user.starts_with("[") or user.cut('@').0.has(';') { return none }
  if user.has(',') and address[user.size..].starts_with("://") { return none }
  if password is some(found) and starts_with_port(found, ";") and found.cut('@').0.has('=') {
    return none
  }

  if authority.find_last('@') is some(size) { return size }

  // If what follows the colon isn't a port, it's a password with a slash or the like left
  // unescaped.
  after_user = address[user.size..].strip_prefix(":") else return none
  if starts_with_port(after_user, "/?#.,;\"')> \t\r\n") { return none }
  first_line(address).find('@')
}

fn starts_with_port(text: [u8], followers: Str) -> Bool {
  size = text.skip(0, digits)
  size > 0 and (size == text.size or followers.bytes.has(text[size]))
}

// jdbc:oracle:thin:user/password@host
fn oracle_credentials(text: [u8], start: Int) -> List<Field> {
  address = first_word(text[start..])
  size = address.find('@') else return []
  split_credentials(text, Span { start, end: start + size }, '/', :verbatim)
}

// user:password@tcp(host)
fn mysql_credentials(text: [u8], start: Int) -> List<Field> {
  address = first_word(text[start..])
  size = address.find_bytes("@tcp(") else address.find_bytes("@unix(") else return []

  // The address may begin further on, inside quotes or after a scheme.
  (user, password) = address[..size].cut(':')
  if user.find_in(quotes) is not none or password?.starts_with("//") == true { return [] }

  split_credentials(text, Span { start, end: start + size }, ':', :verbatim)
}

fn split_credentials(text: [u8], span: Span, separator: u8, escaping: Escaping) -> List<Field> {
  user_end = span.start + text[span.start..span.end].find_or_end(separator)
  user = Field {
    name: :implied("user"),
    value: Span { ..span, end: user_end },
    escaping,
    kind: :setting,
  }

  if user_end == span.end { return [user] }

  value = Span { ..span, start: user_end + 1 }
  [user, Field { name: :implied("password"), value, escaping, kind: :password }]
}
