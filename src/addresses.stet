// Finds the user and the password in a connection address. Real addresses often break the rules for
// URLs, so this accepts more than lib's url does.
import ./escapes { Escaping, Span }
import ./fields { Field, password_at, user_at }
import ./words { blanks, first_line, first_word, is_word_byte, skip_back, starts_with_name }

const host_ends = ascii_set("/?#\" \t\r\n")
const path_starts = ascii_set("/\" \t\r\n")
pub const setting_separators = ascii_set(";&,|? ")
const quotes = ascii_set("\"'")
const digits = ascii_set("0123456789")
const variable_bytes = ascii_set_where(c => c is 'A'..='Z' | '0'..='9' | '_')
const oracle_drivers = [":thin:", ":oci:", ":oci8:"]
const mysql_networks = ["tcp", "tcp4", "tcp6", "unix", "cloudsql", ""]

// Returns the credentials that begin at `at`, or just after a marker there, such as "://".
pub fn credentials_at(text: [u8], at: Int) -> List<Field> {
  if text[at..].starts_with("://") { return url_credentials(text, at + "://".size) }
  if oracle_drivers.first_where(driver => text[at..].starts_with(driver)) is some(driver) {
    return oracle_credentials(text, at + driver.size)
  }

  if at == 0 or blanks.has(text[at - 1]) { mysql_credentials(text, at) } else { [] }
}

// scheme://user:password@host
fn url_credentials(text: [u8], start: Int) -> List<Field> {
  size = url_credentials_size(before_next_address(text[start..])) else return []
  var credentials = split_credentials(text, Span { start, end: start + size }, :percent)
  if is_web_scheme(text[..start - "://".size]) and is_token(text[start..start + size]) {
    credentials[0].kind = :secret
  }

  credentials
}

// The scheme may have another in front, as in "git+https".
fn is_web_scheme(before: [u8]) -> Bool {
  scheme = before[skip_back(before, 0, before.size, byte => byte.is_letter())..]
  scheme.equals_no_case_ascii("http") or scheme.equals_no_case_ascii("https")
}

// A user who has no password signs in by name alone. But "web&mail=ann" is a host and a setting.
fn is_token(credentials: [u8]) -> Bool {
  (user, password) = credentials.cut(':')
  password is none | some([]) and before_setting(user, 0).size == user.size
}

fn url_credentials_size(address: [u8]) -> Int? {
  authority = address[..address.find_in_or_end(host_ends)]
  (user, password) = authority.cut(':')

  // These begin with a host: "[::1]/a@b", "db;user=a@b" and "db:1433;user=a@b".
  name = user.cut('@').0
  if name.starts_with("[") or (name.has(';') and name.has('=')) { return none }
  if password is some(found) and starts_with_port(found, ";") and found.cut('@').0.has('=') {
    return none
  }

  if password is none { return before_next_setting(authority, 0).find_last('@') }
  if before_next_setting(before_path(address), user.size).find_last('@') is some(size) {
    return size
  }

  // If what follows the colon isn't a port, it's a password with a slash or the like left
  // unescaped.
  after_user = address[user.size + 1..]
  if starts_with_port(after_user, "/?#.,;\"')> \t\r\n") { return none }
  first_line(address).find('@')
}

fn before_next_address(text: [u8]) -> [u8] {
  marker = text.find_bytes("://") else return text
  scheme = skip_back(text, 0, marker, byte => is_word_byte(byte) or byte is '+' | ':')
  before = text.get(scheme - 1) else return text
  if setting_separators.has(before) or quotes.has(before) or before == '=' {
    text[..scheme]
  } else {
    text
  }
}

// A password may have a hash or a question mark, so those only end the host if a parameter follows.
fn before_path(address: [u8]) -> [u8] {
  head = address[..address.find_in_or_end(path_starts)]
  for at, byte in head {
    if byte is '?' | '#' and head[at..].cut('@').0.has('=') { return head[..at] }
  }

  head
}

// A password may have an at sign, but one in a setting that follows the host belongs to that.
fn before_next_setting(address: [u8], user_size: Int) -> [u8] {
  before_setting(address, user_size + address[user_size..].find_or_end('@'))
}

fn before_setting(address: [u8], host: Int) -> [u8] {
  for at in host..address.size {
    if setting_separators.has(address[at])
        and starts_with_name(address[at + 1..], is_phrase: false) {
      return address[..at]
    }
  }

  address
}

fn starts_with_port(text: [u8], followers: Str) -> Bool {
  size = port_size(text) else return false
  size == text.size or followers.bytes.has(text[size])
}

// 8080, $PORT or ${PORT}
fn port_size(text: [u8]) -> Int? {
  (opener, inside, closer) = match text {
    ['$', '{', ..] => (2, variable_bytes, "}")
    ['$', ..] => (1, variable_bytes, "")
    else => (0, digits, "")
  }

  end = text.skip(opener, inside)
  if end > opener and text[end..].starts_with(closer) { end + closer.size } else { none }
}

// jdbc:oracle:thin:user/password@host, where the password may be in quotes
fn oracle_credentials(text: [u8], start: Int) -> List<Field> {
  address = before_next_setting(first_word(text[start..]), 0)
  (user, password) = address.cut('/')
  if user.has('@') or password is none {
    size = address.find('@') else return []
    return [user_at(Span { start, end: start + size }, :verbatim)]
  }

  at = start + user.size + 1
  value = if first_line(text[at..]).strip_prefix("\"")?.find_bytes("\"@") is some(size) {
    Span { start: at + 1, end: at + 1 + size }
  } else {
    Span { start: at, end: start + (address.find_last('@') else return []) }
  }

  [user_at(Span { start, end: at - 1 }, :verbatim), password_at(value, :verbatim)]
}

// user:password@tcp(host)/database, where the network or the host may be left out
fn mysql_credentials(text: [u8], start: Int) -> List<Field> {
  address = first_word(text[start..])
  size = mysql_credentials_size(address) else return []

  // The address may begin further on, inside quotes or after a scheme.
  (user, password) = address[..size].cut(':')
  if user.find_in(quotes) is not none or password?.starts_with("//") == true { return [] }

  split_credentials(text, Span { start, end: start + size }, :verbatim)
}

fn mysql_credentials_size(address: [u8]) -> Int? {
  if before_network(address, '(') is some(size) { return size }

  // With no host in parentheses, this may be the end of another kind of address.
  if address.contains("://") or address.contains("jdbc:") { return none }

  size = try before_network(address, '/')
  database = try address[size..].cut('/').1
  if database is [first, ..] and not is_word_byte(first) and first != '?' { none } else { size }
}

// Returns the offset of the last at sign that a network's name and this mark follow.
fn before_network(address: [u8], mark: u8) -> Int? {
  for at in reverse 0..address.size {
    if address[at] == '@'
        and mysql_networks.any(name => address[at + 1..].strip_prefix(name)?.first() == mark) {
      return at
    }
  }

  none
}

fn split_credentials(text: [u8], span: Span, escaping: Escaping) -> List<Field> {
  user_end = span.start + text[span.start..span.end].find_or_end(':')
  user = user_at(Span { ..span, end: user_end }, escaping)
  if user_end == span.end { return [user] }

  [user, password_at(Span { ..span, start: user_end + 1 }, escaping)]
}
