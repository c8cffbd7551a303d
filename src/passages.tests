import json
import ./helpers { shortened }

test "a quoted passage in a command line is opened" {
  expect shortened(
    json.quote(`psql "host=h password=zq" -c zq; curl -d "{\"password\": \"y\\\"q\"}"`)
  ) == json.quote(`psql "host=h password=<1>" -c <1>; curl -d "{\"password\": \"<2>\"}"`)
}

test "part of a password that looks like a passage or a member isn't another secret" {
  password = each(`Z"\";\""Z`, `Z 'a':';' Z`)
  expect shortened("\{\"password\": {json.quote(password)}, \"a\": \"b;c\"}")
    == `{"password": "<1>", "a": "b;c"}`
}

test "a document or an address that's percent-encoded is opened, and stays valid" {
  expect shortened(`["h?a=%7B%22password%22%3A+77%7D&b=pg%253A%252F%252Fu%253Azq%2540h", "zq"]`)
    == `["h?a=%7B%22password%22%3A+%22<1>%22%7D&b=pg%253A%252F%252Fu%253A<2>%2540h", "<2>"]`
}

test "a percent-encoded list of numbers is opened, and stays valid" {
  expect shortened(`{"password": 77, "a": "h?b=%5B1%2C77%5D&c=%5B77"}`)
    == `{"password": "<1>", "a": "h?b=%5B1%2C%22<1>%22%5D&c=%5B<1>"}`
}

test "an encoded document's secret may have an apostrophe, which JavaScript doesn't encode" {
  expect shortened(`["h?a=%7B%22password%22%3A%22z'q%22%7D", "z'q"]`)
    == `["h?a=%7B%22password%22%3A%22<1>%22%7D", "<1>"]`
}
