import codec
import json
import ./helpers { Picks, drawn, expect_replaced, nest, scrubbed, shortened }

// Returns the first user and password in the text, as they're written.
fn credentials(text: Str) -> List<Text> {
  for at in 0..text.size {
    found = credentials_at(text, at)
    if found.size > 0 {
      return found.map(field => copy text[field.value.start..field.value.end])
    }
  }

  []
}

test "each kind of address has a user and a password" {
  expect credentials("postgres://ann:[REDACTED]@c") == ["ann", "p%40w"]
  expect credentials("redis://:1234@db") == ["", "1234"]
  expect credentials("https://token@git.example:443/a") == ["token"]
  expect credentials("nats://a,nats://ann:pw@b") == ["ann", "pw"]
  expect credentials("pg://a,b:pw@db") == ["a,b", "pw"]
  expect credentials("jdbc:oracle:thin:ann/pw@//db:1521/app") == ["ann", "pw"]
  expect credentials("dsn ann:p@/w@tcp(db:3306)/app") == ["ann", "p@/w"]
}

test "a password may have characters that should have been escaped" {
  password = each("p@w", "p:w", "p/w", "p#w", "p?w", "p;w=x", "12;w", "p\"w", "/pw", "p w")
  expect credentials("amqp://ann:{password}@db/app") == ["ann", password]
}

test "a port isn't a password" {
  expect credentials(
    each(
      "https://db:8080/ann@example.com",
      "mongodb://a:1,b:2/?user=ann@example.com",
      "jdbc:sqlserver://db:1433;user=ann@example.com",
      "jdbc:sqlserver://db;user=ann@example.com",
      "http://[::1]/ann@example.com",
      "http://db/a:b@c",
      "http://db:80?all&user=ann@example.com",
      "http://db:80 ann@example.com",
    )
  ).is_empty()
}

test "a password may have an at sign or digits in front of a hash or a question mark" {
  user = each("ann", "ann@corp")
  password = each("P@ss#1", "P@ss?", "2024#pw", "p#w")
  expect credentials("pg://{user}:{password}@db/app") == [user, password]
}

test "the drivers' other forms have a password too" {
  expect credentials(
    each(
      "ann:p@w@/app",
      "ann:p@w@(db)/app",
      "ann:p@w@tcp6([::1])/app",
      "jdbc:oracle:oci:ann/p@w@db",
      `jdbc:oracle:thin:ann/"p@w"@//db:1521/app`,
    )
  ) == ["ann", "p@w"]
}

test "an at sign and a slash only make an address if a database's name follows" {
  expect credentials(each(`:"@/*`, "alias:src@/\{a}")).is_empty()
}

test "an address's password is a secret whatever the list says, and equals its decoded form" {
  expect shortened(
    `{"a": "pg://ann:z%40q@db", "b": "z@q", "c": "pg://bo:@db", "key": "z@q"}`,
    "key",
  ) == `{"a": "pg://ann:<1>@db", "b": "<1>", "c": "pg://bo:@db", "key": "<1>"}`
}

test "an address is found in a nested document, a key and a comment" {
  expect shortened(nest(`{"a://u:zq@h": "see b://u:yq@h"} // c://u:xq@h`, 2))
    == nest(`{"a://u:<1>@h": "see b://u:<2>@h"} // c://u:<3>@h`, 2)
}

test "an address's user is a secret only if it's listed" {
  expect shortened(`{"a": "b://zq@h", "c": "b://yq@h"}`, "a.user")
    == `{"a": "b://<1>@h", "c": "b://yq@h"}`
}

test "the password in a sensitive address is followed too" {
  expect shortened(`{"url": "pg://ann:zq@db", "a": "ann zq db"}`, "url")
    == `{"url": "<1>", "a": "ann <2> db"}`
}

test "a MySQL password may look like a member" {
  expect shortened(`"ann:z:'q',@tcp(db)/app"`) == `"ann:<1>@tcp(db)/app"`
}

test "an at sign in a later setting doesn't belong to the address before it" {
  expect shortened(`["Url=amqp://ann:zq@mq;Password=y@q", "zq"]`)
    == `["Url=amqp://ann:<1>@mq;Password=<2>", "<1>"]`
  expect shortened(`"jdbc:mysql://db:${PORT}/app?password=z@q"`)
    == `"jdbc:mysql://db:${PORT}/app?password=<1>"`
}

test "an address with no password doesn't take that of the next one" {
  expect shortened(`["http://web:${PORT} pg://ann:zq@db", "zq"]`)
    == `["http://web:${PORT} pg://ann:<1>@db", "<1>"]`
}

test "a web address's user is a secret if it has no password" {
  settings = [
    `{`,
    `  "repo": "https://ghp_a1b2@github.com/x.git",`,
    `  "api": "http://sk_live_9:@api.example.com/v1",`,
    `  "kept": ["ssh://git@host/x", "postgres://app@db/shop", "https://host/@scope", "https://host?mail=ann@example.com"],`,
    `  "both": "https://ann:pw-19@host/@scope",`,
    `  "header": "Bearer ghp_a1b2"`,
    `}`,
  ]
  expected = [
    `{`,
    `  "repo": "https://<1>@github.com/x.git",`,
    `  "api": "http://<2>:@api.example.com/v1",`,
    `  "kept": ["ssh://git@host/x", "postgres://app@db/shop", "https://host/@scope", "https://host?mail=ann@example.com"],`,
    `  "both": "https://ann:<3>@host/@scope",`,
    `  "header": "Bearer <1>"`,
    `}`,
  ]
  expect shortened(settings.join("\n"), "token") == expected.join("\n")
}

test "a web address's host isn't a user because a later setting has an at sign" {
  settings = `"next=https://web&mail=ann@example.com"`
  expect shortened(settings) == settings
}

test "an address's user may have a domain and a semicolon" {
  settings = [
    `{`,
    `  "share": "smb://CORP;ann:pw-17@files/share",`,
    `  "sql": "jdbc:sqlserver://db:1433;user=ann@corp.com;password=pw-23",`,
    `  "plain": "jdbc:sqlserver://db;user=ann@corp.com",`,
    `  "note": "CORP, ann and pw-17"`,
    `}`,
  ].join("\n")
  expect shortened(settings, "token") == settings.replace("pw-17", "<1>").replace("pw-23", "<2>")
}

test "a port that's a variable isn't a password" {
  settings = [
    `{`,
    `  "registry": "https://${HOST}:${PORT}/@scope/pkg",`,
    `  "post": "curl http://localhost:$PORT/api -d @body.json",`,
    `  "run": "app http://localhost:$API_PORT/api --password p@ss-17",`,
    `  "db": "postgres://app:$ecret/9@db/shop"`,
    `}`,
  ].join("\n")
  expect shortened(settings, "token")
    == settings.replace("p@ss-17", "<1>").replace("$ecret/9", "<2>")
}

// Each form has the characters that its password can hold and still be told from the rest.
table Address  | before: Str               | after: Str              | alphabet: Str {
  url          | "pg://ann:"               | "@db"                   | "7z@:#?!$&;,'"
  url_path     | "pg://ann:"               | "@db:5432/@app/a@b"     | "7z@:#?!$&;,'"
  url_query    | "pg://:"                  | "@db?user=a@b"          | "7z@:#?!$&;,'"
  url_mailbox  | "pg://ann@corp:"          | "@db/app"               | "7z@:#?!$&;,'"
  url_slashes  | "pg://ann:"               | "@db/app"               | "z/:#?!$&;,' \""
  oracle       | "jdbc:oracle:thin:ann/"   | "@//db:1521/app"        | "7z@/:#?!$&;,'"
  oracle_oci   | "jdbc:oracle:oci8:ann/"   | "@db"                   | "7z@/:#?!$&;,'"
  oracle_quote | "jdbc:oracle:thin:ann/\"" | "\"@db:1521:app"        | "7z@/:#?!$&;,' ="
  mysql        | "ann:"                    | "@tcp(db)/app?a=b@c"    | "7z@/:#?!$&;,'\"="
  mysql_six    | "ann:"                    | "@tcp6([::1]:3306)/app" | "7z@/:#?!$&;,'\"="
  mysql_cloud  | "ann:"                    | "@cloudsql(a:b:c)/app"  | "7z@/:#?!$&;,'\"="
  mysql_host   | "ann:"                    | "@(db)/app"             | "7z@/:#?!$&;,'\"="
  mysql_local  | "ann:"                    | "@/app"                 | "7z@/#?!$&;,'\"="
  mysql_tcp    | "ann:"                    | "@tcp/app"              | "7z@/#?!$&;,'\"="
}

test "an address's password is replaced exactly" (address: Address, picks: Picks, is_inside: Bool) {
  // A URL whose password begins with two slashes is read as a list of addresses.
  password = drawn(picks, address.alphabet).trim_start_chars("/") + "Z"
  expect_replaced(password, "token", secret => {
    var text = "{address.before}{secret}{address.after}"

    // This word happens to be base64, of a text that has a Z.
    if password == "Z" and secret != password {
      text = text.replace("cloudsql", codec.base64("r{secret}.vʥ"))
    }

    if is_inside { "connect to {text} first" } else { text }
  })
}

// These are the marks that a URL's user may have, but for the equals sign.
test "a URL's password is replaced exactly, whatever its user has" (user: Picks, picks: Picks) {
  expect_replaced(
    "Z{drawn(picks, "7z@:#?!$&;,'")}Z",
    "token",
    secret => "smb://{drawn(user, "7a;;-._~!$&'()*+,")}:{secret}@files/share",
  )
}

table Separator | text: Str {
  semicolon     | ";"
  ampersand     | "&"
  comma         | ","
  space         | " "
  query         | "/app?"
}

table Host | text: Str {
  bare     | "pg://db"
  port     | "pg://db:5432"
  variable | "pg://db:$\{PORT}"
  named    | "pg://db:port"
  user     | "pg://ann@db"
}

test "a secret setting after an address keeps its own at signs" (
  host: Host,
  separator: Separator,
  picks: Picks,
) {
  name = each("token", "password")
  expect_replaced(
    "Z{drawn(picks, "7z@:/")}Z",
    "token",
    secret => "{host.text}{separator.text}{name}={secret}",
  )
}

test "an address keeps its password after another address" (
  host: Host,
  separator: Separator,
  picks: Picks,
) {
  name = each("", "next=")
  expect_replaced(
    "Z{drawn(picks, "7z@:#?!")}Z",
    "token",
    secret => "{host.text}{separator.text}{name}git+ssh://ann:{secret}@db",
  )
}

test "an address's password doesn't run on into a later setting" (
  address: Address,
  separator: Separator,
  picks: Picks,
) {
  expect_replaced(
    "Z{drawn(picks, address.alphabet)}Z",
    "token",
    secret => "{address.before}{secret}{address.after}{separator.text}mail=ann@example.com",
  )
}

table Scheme | text: Str   | is_web: Bool {
  http       | "http"      | true
  https      | "https"     | true
  capitals   | "HTTPS"     | true
  git        | "git+https" | true
  ssh        | "ssh"       | false
  database   | "pg"        | false
  longer     | "xhttp"     | false
}

test "a user is a secret just if it's all that a web address has to sign in with" (
  scheme: Scheme,
  picks: Picks,
  is_inside: Bool,
) {
  password = each("", ":", ":pw")
  host = each("db", "db:8443/@a/b@c", "db?mail=a@b", "[::1]/a")
  user = "Z{drawn(picks, "7z_-.!$+@")}Z"
  address = "{scheme.text}://{user}{password}@{host}"
  settings = json.encode([if is_inside { "clone {address} first" } else { address }, user])
  expected = if password == ":pw" {
    settings.replace("pw", "__SECRET_1__")
  } else if scheme.is_web {
    settings.replace(user, "__SECRET_1__")
  } else {
    copy settings
  }

  expect scrubbed(settings, "token") == expected
}

const after_port: List<Text> = [
  "/", "/", "@", "@", " ", ";", "?", "#", ",", "'", ")", "a", "user=ann", " --password ",
]

test "a port that's a variable is read as a number is" (
  letters: Picks,
  picks: Picks,
  has_braces: Bool,
) {
  name = "E{drawn(letters, "AZ09_")}"
  variable = if has_braces { "$\{{name}}" } else { "${name}" }
  rest = picks.map(pick => after_port[Int(pick) % after_port.size][..]).join("")
  settings = json.quote("curl http://db:8080{rest}")
  expect scrubbed(settings.replace("8080", variable), "token")
    == scrubbed(settings, "token").replace("8080", variable)
}

test "any other password may begin with a dollar sign" {
  password = each("$Port/9", "$PORTs/9", "$/9", "$\{}/9", "$\{Port}/9", "$\{PORT/9", "$\{PORT}s/9")
  expect_replaced(password, "token", secret => "pg://ann:{secret}@db/app")
}
