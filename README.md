# scrub

Replaces the secrets in a commented JSON file with placeholders, so that you can attach it to a bug
report. It follows them into connection strings, into JSON that's stored inside strings and into
base64, changes nothing else, and reports where it made each replacement.

Build it with `stet release -o out/scrub`.

    scrub FILE --list LIST [--out OUT] [--report REPORT]

FILE may be `-` for standard input. The scrubbed settings go to standard output and the report to
standard error, unless you name files for them.

## An example

settings.jsonc:

```jsonc
{
  // The password was p@ss/w0rd last year too.
  "db": { "url": "postgres://app:[REDACTED]@db/shop", "pin": 4821 },
  "worker": "{\"apiToken\": \"tk-77\", \"login\": \"app:p@ss\\/w0rd\"}",
  "header": "Bearer tk-77",
}
```

sensitive.txt:

```text
# A name matches at any depth, and a path with $ starts at the top.
*token*
$.db.pin
```

`scrub settings.jsonc --list sensitive.txt` prints:

```jsonc
{
  // The password was __SECRET_1__ last year too.
  "db": { "url": "postgres://app:__SECRET_1__@db/shop", "pin": "__SECRET_2__" },
  "worker": "{\"apiToken\": \"__SECRET_3__\", \"login\": \"app:__SECRET_1__\"}",
  "header": "Bearer __SECRET_3__",
}
```

and reports:

```text
line 2: __SECRET_1__ in a comment at $ (copy)
line 3: __SECRET_1__ at $.db.url.password (identified)
line 3: __SECRET_2__ at $.db.pin (identified)
line 4: __SECRET_3__ at $.worker.apiToken (identified)
line 4: __SECRET_1__ at $.worker.login (copy)
line 5: __SECRET_3__ at $.header (copy)
6 replacements
```

The report also names any line of the list that matched nothing.

## Before you share a result

The program finds secrets by their names and by the shapes of addresses. Outside JSON it often has to
guess where a value ends, and it gives no warning when it's wrong. So read the result and the report,
and search them for the secrets that you know. In these examples `X` is a secret, and its name is on
the list.

### A whole secret stays

- **Its name isn't on the list.** A key such as `"password"` needs a rule too. The report names each line
  of the list that matched nothing, which may show a mistake.
- **It's on a line below its name.** This happens after `--password \`, after a `password=` that ends its
  line, and in YAML's plain values, lists and mappings. It also happens in a list of several lines that
  isn't JSON, such as TOML's with single quotes, and in a YAML block that has a comment or a tag beside
  its `|`, or `//` on each line. The report may still show a replacement there, for the `[` or the `|`.
- **Its name is written in a form that isn't read.** Examples are `X-Api-Key:X` with no space,
  `"password" = "X"`, `'password' => 'X'`, `?api+key=X`, `<password>X</password>` and
  `<add key="DbPassword" value="X"/>`. YAML's `name: DB_PASSWORD` and `value: X` are missed too, if they
  have no quotes.
- **It's a key.** Only the values below a listed name are secrets, so `"tokens": {"X": "ann"}` shows `X`
  in the result and in the report.
- **It follows a byte-order mark in base64 or in a string.** The mark is read as part of the first name,
  so `77u/VE9LRU49dGstNzcK`, which is a mark and `TOKEN=tk-77`, stays.
- **It's in an encoding that isn't opened.** Hex and XML's entities aren't. Nor is base64 that holds
  anything but UTF-8 text, such as an archive, a key store, UTF-16, Latin-1 or a SASL login.
- **It looks like something else.** The passwords in `pg://app:2024;x=y@db`, `pg://ann:123/x@db` and
  `pg://ann:$A1/x@db` are read as ports, and the one in `["--password", "-abc123"]` as another option.
- **Its address or login is unusual.** Examples are a user with both a semicolon and an equals sign, a
  space in `ann:blue moon@tcp(db)/x`, `JDBC:ORACLE:THIN:` in capitals, `Basic` with two spaces after it,
  and `npm_config__auth=`.
- **It's commented out without its name,** as in `"token": /* "X" */ "new"`. In a block that's commented
  out, a remark with a stray `]` also cuts the later values off from the block's name.

### Part of a secret stays

- A space ends it too early in `["--password=blue moon"]` and `--password blue\ moon`, which keep `moon`.
- A shell's joined quotes end it too early, so `--password 'ab'"'"'cd'` keeps `cd`.
- It may seem to hold another setting or a path. `PASSWORD=ab&cd=ef` keeps `&cd=ef`, and
  `pg://ann:a@b/c@db` keeps `b/c`.
- It may be split between lines of base64 that aren't joined, because they're indented, are separate `//`
  comments, or aren't 64 or 76 characters long.

### Its copies stay

- **Too much is taken as the secret.** In `PGPASSWORD=X psql shop` the secret is taken to be
  `X psql shop`, and in `--password X; echo` it's `X;`. That text is replaced, but an `X` elsewhere isn't.
  The same happens in each of these:

  ```text
  PASSWORD=X # the prod one            Db{user=ann, password=X} failed
  Set `token=X` first                  Db{password=X}.
  <http://h/?token=X>                  {user: ann, password: X, port: 1}
  ?a=1&amp;token=X&amp;b=2             jdbc:mysql://(host=h,password=X)/db
  password = '''X'''                   // "token": "X"/* old */
  ```
- **It's only part of a sensitive string.** If the string is `Bearer X`, or `X` and a line end, an `X`
  elsewhere stays. So do copies of the values in a sensitive string's JSON, if that's cut short, in single
  quotes or percent-encoded.
- **It's only seen with escapes that weren't undone.** `p@ss` stays beside `curl -d "password=p%40ss"`,
  and `pw!17` beside `--password pw\!17`. If such a secret is also found decoded, it has two placeholders.
- **The copy is written differently.** It may be in another case, in an encoding that isn't opened, or in
  a shell's quotes, as `'ab'\''cd'` is. A key that's one of the list's names also stays, even if it's a
  password too.

### Harmless text is lost

- Whatever is wrongly taken as part of a secret goes with it, as `psql shop` does above.
- An option with no value takes the next word. `--password= --verbose` loses `--verbose`, and
  `--no-password shop` loses `shop`.
- A switch only stays if it's all that's taken as the value. `USE_PASSWORD=true npm start` loses
  `true npm start`, and `--ask-password true; echo` loses `true;`.
- Other text may look like a secret. `if (password === x)` loses `==`, and with `*token*` on the list,
  `token-server --port=80` loses `80`. A port with a backtick or `]` after it, as in
  `[http://localhost:8080] or ann@example.com`, is lost with all that follows, up to the `@`.
- Each of those is then replaced wherever else it appears, as any secret is, even inside other words and
  numbers. This can leave JSON in a string invalid.

### Other limits

- **A short or common secret may be guessed from where it's replaced or masked.** The password `postgres`
  turns an address into `__SECRET_1__://db`, and `m` makes the report say `4 replace***ents`.
- **A file that's piped in can be overwritten,** as by `cat s | out/scrub - --list l --out s`.
- **A lone CR doesn't count as a line end** in the report or in errors.
- **Some input is slow.** A 9 MB file with 50,000 secrets takes two or three seconds, but 40,000 bare
  settings such as `token=X` on one line take ten seconds or so. A file with sensitive or excepted name
  and value pairs is read twice. Nesting has no limit, but text that's contrived to have thousands of
  layers of escapes or of unclosed brackets can take minutes.
- **Large input takes a lot of memory.** Expect about 60 times the file's size, 100 times if it's mostly
  base64 text, and up to 400 times the size of the secrets.

## The list

Write one rule on each line. Case is ignored, and a line that starts with `#` is a comment.

| Rule | Matches |
|-|-|
| `password` | that key, at any depth |
| `*token*` | any key that contains `token` |
| `db.key` | `key` directly inside `db`, at any depth |
| `$.servers[*].key`, `$.servers[0]` | that path from the top of the file |
| `!TokenLifetimeMinutes`, `!db.user` | what that rule would, as an exception |

A path goes on into a string, whether it holds JSON, a connection string or base64. A flattened key such
as `"db.key"` or `"Db:Key"` counts as nested keys.

The line whose match ends deepest in a value's path decides whether it's sensitive, and an exception
wins a tie. The order of the lines doesn't matter.

| List | Keeps | Replaces |
|-|-|-|
| `*password*` and `!PasswordPolicy` | `PasswordPolicy.MinLength` | `PasswordPolicy.DefaultPassword` |
| `credentials` and `!credentials.user` | `credentials.user` | the rest of `credentials` |

- A sensitive string is still replaced whole, though an excepted value inside it isn't a further secret.
- No exception keeps a copy of a secret, or what's replaced whatever the list says, such as an address's
  password.
- If a line matches a setting's last word, an exception that needs the words in front overrules it only
  if the exception has a space, or the words are a pair's name. So with `key`, it takes `!public key`, and
  not `!public*`, to keep `public key=X`.
- A line that was overruled has still matched, so the report doesn't name it.
- A list of only exceptions is refused, as is a `!` that's followed by nothing or by another. To match a
  key that begins with `!`, write `.!key`.

## What's replaced

- Every string and number that the list makes sensitive, at or below a key that it matches, even in
  JSON that's been commented out or cut short.
- A listed `name=value` or `name: value` in a connection string, a URL's query, a command line or a
  comment.
- The YAML block below a listed `name: |` or `name: >`, whose mark may have any `+`, `-` or digit, and
  stays. The block is the following lines that are blank or indented past the name's start, in the same
  string, comment or run of base64. From its first nonblank character to its last, it's replaced like a
  sensitive string. Its text without the first line's indentation on each line is a secret too.
- Whatever the list says, the password of an address (`scheme://user:PASSWORD@`, and the forms of
  Oracle's JDBC and Go's MySQL drivers), any `name=value` whose name ends in `password`, and `pwd=`
  unless it's a shell's folder.
- A JSON object or list after a `name=` that's listed or a password's. It's replaced whole, even over
  several lines, and each value in it is a secret too. One that's empty stays, and other values in braces
  are read as ODBC's, as in `Pwd={a;b}`.
- The user of an `http` or `https` address that has no password, or an empty one, as in
  `https://TOKEN@github.com`.
- The word or the list's item after `-name` or `--name`, if `name=value` would be replaced there. One
  that begins with `-` is another option. An ordinary word after a flag that has no value is lost.
  The command may be percent-encoded, as in `?c=deploy%20--token%20X` or `?c=deploy+--token+X`.
- The `value` of an object whose `name` or `key` is a string, if `name=value` would be replaced there,
  as in `{"name": "DB_PASSWORD", "value": "X"}`. The three words may be in any case and order.
- Any of those in text that still has JSON's escapes of punctuation, such as `\/`, `\u0026` and
  `\u0022`. The escapes around the secret stay.
- Every copy of those, under any mix and depth of backslash and percent escapes, with `+` for a space,
  or with its quotes doubled any number of times.

An unquoted `true`, `false` or `null`, in any case, isn't a secret after `name=`, `name:` or an option.

## Base64

A run is a longest stretch of letters, digits and either `+/` or `-_`, with its full padding or none,
and at least eight characters in all. It may be in any string, key or comment, under any escapes, and
may go on over a line end after 64 or 76 characters. It's opened if it decodes to UTF-8 with no control
characters but tabs and line ends. Of two that overlap, the longer is opened, or else the first.

**Where a run of several lines ends is a guess.** If all its lines together aren't text, the first and
the last are tried apart from the rest, so that `<64 characters>\nHost: db` doesn't hide a secret. So
wrapped binary data is opened where its first line, its last, or all between them are text.

- A run's text is read like any string, to any depth. If something in it is replaced, it's encoded
  again, on one line and with no escapes: `Basic YXBwOnB3LTE3` becomes `Basic YXBwOl9fU0VDUkVUXzFfXw==`,
  which is `app:__SECRET_1__`. It keeps `-_` if it had either, and is padded unless it lacked padding.
- A run is a login if its text has a colon, and it follows `Basic` and a space or is the whole value of
  `auth` or `_auth`. All that follows the first colon is a secret, or the user is if that's empty.
- A secret that is or has a run gets a plain placeholder, and the run is searched too. If it's just one
  run and isn't a login, its text is another secret. That and a login leave out one final line end.
- If a run's new characters happen to spell a secret, that's replaced too, and the run may not decode.
- The report gives the line where the run starts, as in
  `line 3: __SECRET_1__ in base64 at $.auth.password (identified)`.

## Exit codes

| Exit code | Meaning |
|-|-|
| 0 | The settings were scrubbed, even if they had no secrets. |
| 1 | The settings are invalid, or no placeholder would be safe. Nothing is written. |
| 2 | The command line or the list is wrong, an input can't be read, or an output is an input. |
| 3 | An output couldn't be written. |

## What's proved, and what's tested

**Finding the secrets is only tested,** and so is telling where each begins and ends. All that follows is
about the secrets that were identified. If one is missed, or its end is misjudged, no check notices, and
it or its copies may stay.

The main claims are on `scrub` in src/scrub.stet, in the terms of src/promises.stet, and in
src/main.stet. They hold whenever a result is written.

Checked every time, by a search that's proved to be given every identified secret and to miss no copy:

- The finished file is commented JSON, and none of its strings, numbers, keys or comments spells a
  secret, under any mix and depth of backslash and percent escapes. In a string or a key, JSON's own
  escapes are undone first. A key is let off if it's a name that a rule has, even as one step of a
  path. If a secret is found, other placeholders are tried, or nothing is written.
- Nor is there a secret in any base64 that's opened there. Base64 of binary data isn't searched.
- The report doesn't show a secret in any of those ways. It's masked until none is left.

That search relies on the JSON reader, on the code that undoes one layer of escapes, and on the code
that finds and opens runs to any depth. Those are only tested. So is finding a copy that has `+` for a
space, or its quotes doubled.

Proved:

- Given the lines that match one name, and how deep each ends, a rule wins only by ending deeper than
  every exception, and then always does. The rest is only tested: which lines match and how deep, what
  that means for the values below the name or in free text, that the list's order never changes the
  scrubbed settings, and that no exception keeps a password.
- Outside base64, every byte of an identified secret is replaced. It gets its own placeholder, unless
  it's replaced as part of something longer or directly follows another replacement. That this only
  happens when it should is only tested.
- Two replacements have the same placeholder exactly when they're for the same secret, inside base64 or
  outside. Telling which secret a copy spells is only tested.
- The result is the given file with a placeholder in place of each replacement, any quotes that are
  added for a number, and new characters for each run that's encoded again. Every other byte is kept,
  in order. That only secrets and their copies are chosen for replacement, that only runs with one
  inside are encoded again, and where the quotes go, is only tested.
- A run's new characters are the base64 of its text with no changes but those, apart from their padding
  and any copy that they spell. That the text gets all of its replacements is only tested, besides the
  search above.
- A report that needs no masking has an entry for each replacement, with its placeholder, in the file's
  order. Outside base64, each entry gives the line of the result that has its placeholder, where a lone
  CR doesn't end a line. If anything has to be masked, what's left of the whole report is only tested.
  So are the entries' paths and, inside base64, their lines, their order and the entries for copies in
  new characters.
- The settings and the list that were read are the ones that are scrubbed, and only the result is
  passed on to be written. So nothing is saved if the settings are refused.
- A named OUT or REPORT isn't written until it's been compared with the list and with a named FILE,
  and found to be neither. The comparison itself, and the check on `< FILE`, are only tested. A file
  that's piped in isn't protected, and where the shell sends standard output isn't checked.

Also only tested: that valid settings aren't refused, that nested documents stay valid, that errors
don't quote the settings, and that the command ends without a panic. These tests draw their inputs:

| In src/ | What it expects |
|-|-|
| model.tests | Settings are built from a recipe with secrets, and again with placeholders. Scrubbing the first gives the second, through layers of base64 too. |
| paths.tests | A list selects just what a plain model of its rules and exceptions does, in any order, and the whole report matches. |
| forms.tests | A password in each form of address or setting is replaced from its first byte to its last, as is its copy, even after escaped quotes. A star ends a value as the exact name does, a variable is read as a port is, and a switch stays. |
| logs.tests | A password in text that has JSON's escapes is replaced exactly, whichever marks were escaped, and the escape after it stays. |
| blocks.tests | Just a YAML block's text is replaced, in a string, a comment or base64, and so is a copy that isn't indented. |
| structured.tests | JSON after a sensitive name is replaced whole, and so is a copy of each value in it. |
| apart.tests | An option's or a pair's value is a secret just when `name=value` would be, in comments and strings too, and an option's in a query. |
| fragments.tests | A path selects the same value when its JSON is commented out, cut short or in single quotes. |
| overlaps.tests | Exactly the copies are replaced, when secrets overlap each other and their placeholders. |
| jumble.tests | Jumbled text keeps its other bytes and its documents, and a separate decoder finds no secret, even in base64. The list's order changes nothing, and no exception keeps a password. |
| main.tests | The error for damaged settings is the same whatever secrets they hold. |
