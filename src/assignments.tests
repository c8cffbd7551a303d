import json
import ./escapes { View }
import ./helpers { shortened }
import ./places { Places }
import ./sensitive

// Returns the decoded value of the first secret setting. The list has "token" and "access key".
fn secret_in(text: Str) -> Text? {
  all_places = Places.new(sensitive.parse("token\naccess key"))
  for at, byte in text.bytes {
    if byte != '=' { continue }
    field =
      assignment_at(text, at, 0, Listing { places: all_places, place: places.top }) else continue
    return View.of_text(text).decode(field.value, field.escaping).bytes.utf8_lossy()
  }

  none
}

test "a query's value is decoded, and ends at the next parameter" {
  expect secret_in(
    each("h?token=a%20b", "h?x=1&token=a+b&y=2", "h?pwd=a+b#top", "h#token=a+b c", "token=a+b&y=2")
  ) == "a b"
}

test "a value between semicolons may have spaces" {
  expect secret_in(
    each(
      "Server=db; Password = a &b=c ;Port=1",
      "Password=a &b=c; User ID=ann",
      "Server=db;PWD=a &b=c",
      "Server=db;Access Key=a &b=c;",
      "failed: Password=a &b=c;",
    )
  ) == "a &b=c"
}

test "a value among words ends at a space" {
  expect secret_in(
    each(
      "host=db password=a;b dbname=app",
      "mysql --password=a;b app",
      "PGPASSWORD=a;b psql -h db",
      "run with token=a;b now",
      "token=a;b&user=ann",
    )
  ) == "a;b"
}

test "a first value could be read either way, and ends at a semicolon that a name follows" {
  expect secret_in("password=a;user id=ann") == "a"
  expect secret_in("password=a dbname=app") == "a"
}

test "a value that starts a line or follows a comma runs to the next setting" {
  expect secret_in(each("token=a b,c==", "A=1\ntoken=a b,c==\nB", "db:1,password=a b,c==,ssl=true"))
    == "a b,c=="
}

test "a quoted value is unescaped as its dialect would" {
  expect secret_in(`Server=db;Password="a;""b\";Port=1`) == `a;"b\`
  expect secret_in(`Server=db;Password='a\\b'`) == `a\\b`
  expect secret_in(`Password='a''b'`) == `a'b`
  expect secret_in(`DSN=db;PWD={a;}}b};`) == `a;}b`
  expect secret_in(`host=db password='a \'b\\' port=1`) == `a 'b\`
  expect secret_in(`<db password="ab"/>`) == "ab"
}

test "a value that only looks quoted is taken whole" {
  expect secret_in(`password={cipher}ab`) == `{cipher}ab`
  expect secret_in(`password={ab}!`) == `{ab}!`
  expect secret_in(`with password="a b`) == `"a b`
}

test "any name that ends in password is a secret" {
  expect secret_in(
    each("PGPASSWORD=ab", "h?sslPassword=ab", "java -Ddb.password=ab", "#password = ab")
  ) == "ab"
}

test "PWD is a working folder only if it looks like one, outside a connection string" {
  expect secret_in(each("PWD=ab", "Uid=ann Pwd=ab")) == "ab"
  expect secret_in(each("Uid=ann;PWD=/ab", "Pwd=/ab")) == "/ab"
  expect secret_in(each("pwd=$(pwd)", `PWD=C:\app`, "PWD=~")) is none
}

test "other text has no secret" {
  expect secret_in(
    each("PWD=/home", "user=ann", "password=", "password= host=db", "password == a", "=")
  ) is none
}

test "a connection string's password and listed settings are secrets" {
  expect shortened(
    `["Uid=ann;Pwd=\"z\"\"q\";Key=yq", "h?a%5Bkey%5D=x%26q&b=c", "z\"q yq x&q"]`,
    "key",
  ) == `["Uid=ann;Pwd=\"<1>\";Key=<2>", "h?a%5Bkey%5D=<3>&b=c", "<1> <2> <3>"]`
}

test "a path goes on into a connection string" {
  expect shortened(`{"a": "h?sig=zq", "b": "h?sig=yq"}`, "$.a.sig")
    == `{"a": "h?sig=<1>", "b": "h?sig=yq"}`
}

test "a quoted setting is opened in turn" {
  expect shortened(`["a=b;Inner='c=d;Password=''z''''q'';Old=''z''''q''';e=f", "z'q"]`)
    == `["a=b;Inner='c=d;Password=''<1>'';Old=''<1>''';e=f", "<1>"]`
}

test "a plus in a query is read as whichever secret is known" {
  secret = each("z q", "z+q")
  expect shortened("\{\"a\": \"h?password=z+q\", \"password\": \"{secret}\"}")
    == `{"a": "h?password=<1>", "password": "<1>"}`
}

test "only the password of a sensitive connection string is followed" {
  expect shortened(`{"dsn": "Server=db;Name='ann';Password=zq", "a": "db ann zq"}`, "dsn")
    == `{"dsn": "<1>", "a": "db ann <2>"}`
}

test "a long series of sensitive names is one secret" {
  expect shortened(json.quote("PASSWORD=" + "password=".repeat(20_000))) == `"PASSWORD=<1>"`
}

test "drivers' addresses and Java's properties have secrets, but a shell's folder doesn't" {
  settings = [
    `{`,
    `  "oracle": "jdbc:oracle:thin:scott/tg-11@db:1521:orcl",`,
    `  "go": "app:pw-22@tcp(db:3306)/shop",`,
    `  "java": "java -Dtoken=tk-33 -jar shop.jar",`,
    `  "shell": "PWD=/home/ann",`,
    `  "odbc": "Driver={X};PWD=/x9;Port=1",`,
    `  "note": "scott, tg-11, pw-22, tk-33 and /home/ann"`,
    `}`,
  ]
  expected = [
    `{`,
    `  "oracle": "jdbc:oracle:thin:scott/<1>@db:1521:orcl",`,
    `  "go": "app:<2>@tcp(db:3306)/shop",`,
    `  "java": "java -Dtoken=<3> -jar shop.jar",`,
    `  "shell": "PWD=/home/ann",`,
    `  "odbc": "Driver={X};PWD=<4>;Port=1",`,
    `  "note": "scott, <1>, <2>, <3> and /home/ann"`,
    `}`,
  ]
  expect shortened(settings.join("\n"), "token") == expected.join("\n")
}
