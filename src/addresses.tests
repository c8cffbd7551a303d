// Returns the first user and password in the text, as they're written.
fn credentials(text: Str) -> List<Text> {
  for at in 0..text.size {
    found = credentials_at(text, at)
    if found.size > 0 {
      return found.map(field => copy text[field.value.start..field.value.end])
    }
  }

  []
}

test "each kind of address has a user and a password" {
  expect credentials("postgres://ann:[REDACTED]@c") == ["ann", "p%40w"]
  expect credentials("redis://:1234@db") == ["", "1234"]
  expect credentials("https://token@git.example:443/a") == ["token"]
  expect credentials("nats://a,nats://ann:pw@b") == ["ann", "pw"]
  expect credentials("pg://a,b:pw@db") == ["a,b", "pw"]
  expect credentials("jdbc:oracle:thin:ann/pw@//db:1521/app") == ["ann", "pw"]
  expect credentials("dsn ann:p@/w@tcp(db:3306)/app") == ["ann", "p@/w"]
}

test "a password may have characters that should have been escaped" {
  password = each("p@w", "p:w", "p/w", "p#w", "p?w", "p;w=x", "12;w", "p\"w", "/pw", "p w")
  expect credentials("amqp://ann:{password}@db/app") == ["ann", password]
}

test "a port isn't a password" {
  expect credentials(
    each(
      "https://db:8080/ann@example.com",
      "mongodb://a:1,b:2/?user=ann@example.com",
      "jdbc:sqlserver://db:1433;user=ann@example.com",
      "jdbc:sqlserver://db;user=ann@example.com",
      "http://[::1]/ann@example.com",
      "http://db/a:b@c",
      "http://db:80?all&user=ann@example.com",
      "http://db:80 ann@example.com",
    )
  ).is_empty()
}

test "a password may have an at sign or digits in front of a hash or a question mark" {
  user = each("ann", "ann@corp")
  password = each("P@ss#1", "P@ss?", "2024#pw", "p#w")
  expect credentials("pg://{user}:{password}@db/app") == [user, password]
}

test "the drivers' other forms have a password too" {
  expect credentials(
    each(
      "ann:p@w@/app",
      "ann:p@w@(db)/app",
      "ann:p@w@tcp6([::1])/app",
      "jdbc:oracle:oci:ann/p@w@db",
      `jdbc:oracle:thin:ann/"p@w"@//db:1521/app`,
    )
  ) == ["ann", "p@w"]
}

test "an at sign and a slash only make an address if a database's name follows" {
  expect credentials(each(`:"@/*`, "alias:src@/\{a}")).is_empty()
}
