# scrub

`scrub` is a command that takes the passwords out of a settings file, so that you can attach the file to
a bug report. You give it commented JSON and a list of the names that are sensitive. It writes the same
file with a placeholder in place of each secret, and a report of where it made each replacement. It also
looks inside connection strings, JSON that's stored in strings, and base64, and it replaces the copies of
the secrets that it finds.

It can miss a secret, so read [Before you share a result](#before-you-share-a-result).

## Running it

Build the program from the top of this project:

```sh
stet release -o out/scrub
```

Save these settings as settings.jsonc:

```jsonc
{
  // The password was p@ss/w0rd last year too.
  "db": { "url": "postgres://app:[REDACTED]@db/shop", "pin": 4821 },
  "worker": "{\"apiToken\": \"tk-77\", \"login\": \"app:p@ss\\/w0rd\"}",
  "header": "Bearer tk-77",
}
```

Save this list as sensitive.txt:

```text
# A name matches at any depth, and a path with $ starts at the top.
*token*
$.db.pin
```

Then run:

```sh
out/scrub settings.jsonc --list sensitive.txt
```

It prints the scrubbed settings on standard output:

```jsonc
{
  // The password was [REDACTED] last year too.
  "db": { "url": "postgres://app:[REDACTED]@db/shop", "pin": "__SECRET_2__" },
  "worker": "{\"apiToken\": \"__SECRET_3__\", \"login\": \"app:[REDACTED]\"}",
  "header": "Bearer __SECRET_3__",
}
```

It prints the report on standard error:

```text
line 2: [REDACTED] in a comment at $ (copy)
line 3: [REDACTED] at $.db.url.password (identified)
line 3: __SECRET_2__ at $.db.pin (identified)
line 4: __SECRET_3__ at $.worker.apiToken (identified)
line 4: [REDACTED] at $.worker.login (copy)
line 5: __SECRET_3__ at $.header (copy)
6 replacements
```

To save them in files instead, add `--out OUT` and `--report REPORT`. To read the settings from standard
input, write `-` in place of their file's name.

| Exit code | Meaning |
|-|-|
| 0 | The settings were scrubbed, even if they had no secrets. |
| 1 | The settings are invalid, or no placeholder would be safe. Nothing is written. |
| 2 | The command line or the list is wrong, an input can't be read, or an output is an input. |
| 3 | An output couldn't be written. |

## Before you share a result

The program finds secrets by their names and by the shapes of addresses. Outside JSON it often has to
guess where a value ends, and it gives no warning when it's wrong. So read the result and the report,
and search them for the secrets that you know. In these examples `X` is a secret, and its name is on
the list.

### A whole secret stays

- **Its name isn't on the list.** A key such as `"password"` needs a rule too. The report names each line
  of the list that matched nothing, which may show a mistake.
- **It's on a line below its name.** This happens after `--password \`, after a `password=` that ends its
  line, and in YAML's plain values, lists and mappings. It also happens in a list of several lines that
  isn't JSON, such as TOML's with single quotes, and in a YAML block that has a comment or a tag beside
  its `|`, or `//` on each line. The report may still show a replacement there, for the `[` or the `|`.
- **Its name is written in a form that isn't read.** Examples are `X-Api-Key:X` with no space,
  `"password" = "X"`, `'password' => 'X'`, `?api+key=X`, `<password>X</password>` and
  `<add key="DbPassword" value="X"/>`. YAML's `name: DB_PASSWORD` and `value: X` are missed too, if they
  have no quotes.
- **It's a key.** Only the values below a listed name are secrets, so `"tokens": {"X": "ann"}` shows `X`
  in the result and in the report.
- **It follows a byte-order mark in base64 or in a string.** The mark is read as part of the first name,
  so `77u/VE9LRU49dGstNzcK`, which is a mark and `TOKEN=tk-77`, stays.
- **It's in an encoding that isn't opened.** Hex and XML's entities aren't. Nor is base64 that holds
  anything but UTF-8 text, such as an archive, a key store, UTF-16, Latin-1 or a SASL login.
- **It looks like something else.** The passwords in `pg://app:2024;x=y@db`, `pg://ann:123/x@db` and
  `pg://ann:$A1/x@db` are read as ports, and the one in `["--password", "-abc123"]` as another option.
- **Its address or login is unusual.** Examples are a user with both a semicolon and an equals sign, a
  space in `ann:blue moon@tcp(db)/x`, `JDBC:ORACLE:THIN:` in capitals, `Basic` with two spaces after it,
  and `npm_config__auth=`.
- **It's commented out without its name,** as in `"token": /* "X" */ "new"`. In a block that's commented
  out, a remark with a stray `]` also cuts the later values off from the block's name.

### Part of a secret stays

- A space ends it too early in `["--password=blue moon"]` and `--password blue\ moon`, which keep `moon`.
- A shell's joined quotes end it too early, so `--password 'ab'"'"'cd'` keeps `cd`.
- It may seem to hold another setting or a path. `PASSWORD=ab&cd=ef` keeps `&cd=ef`, and
  `pg://ann:a@b/c@db` keeps `b/c`.
- It may be split between lines of base64 that aren't joined, because they're indented, are separate `//`
  comments, or aren't 64 or 76 characters long.

### Its copies stay

- **Too much is taken as the secret.** In `PGPASSWORD=X psql shop` the secret is taken to be
  `X psql shop`, and in `--password X; echo` it's `X;`. That text is replaced, but an `X` elsewhere isn't.
  The same happens in each of these:

  ```text
  PASSWORD=X # the prod one            Db{user=ann, password=X} failed
  Set `token=X` first                  Db{password=X}.
  <http://h/?token=X>                  {user: ann, password: X, port: 1}
  ?a=1&amp;token=X&amp;b=2             jdbc:mysql://(host=h,password=X)/db
  password = '''X'''                   // "token": "X"/* old */
  ```
- **It's only part of a sensitive string.** If the string is `Bearer X`, or `X` and a line end, an `X`
  elsewhere stays. So do copies of the values in a sensitive string's JSON, if that's cut short, in single
  quotes or percent-encoded.
- **It's only seen with escapes that weren't undone.** `p@ss` stays beside `curl -d "password=p%40ss"`,
  and `pw!17` beside `--password pw\!17`. If such a secret is also found decoded, it has two placeholders.
- **The copy is written differently.** It may be in another case, in an encoding that isn't opened, or in
  a shell's quotes, as `'ab'\''cd'` is. A key that's one of the list's names also stays, even if it's a
  password too.

### Harmless text is lost

- Whatever is wrongly taken as part of a secret goes with it, as `psql shop` does above.
- An option with no value takes the next word. `--password= --verbose` loses `--verbose`, and
  `--no-password shop` loses `shop`.
- A switch only stays if it's all that's taken as the value. `USE_PASSWORD=true npm start` loses
  `true npm start`, and `--ask-password true; echo` loses `true;`.
- Other text may look like a secret. `if (password === x)` loses `==`, and with `*token*` on the list,
  `token-server --port=80` loses `80`. A port with a backtick or `]` after it, as in
  `[http://localhost:8080] or ann@example.com`, is lost with all that follows, up to the `@`.
- Each of those is then replaced wherever else it appears, as any secret is, even inside other words and
  numbers. This can leave JSON in a string invalid.

### Other limits

- **A short or common secret may be guessed from where it's replaced or masked.** The password `postgres`
  turns an address into `[REDACTED]://db`, and `m` makes the report say `4 replace***ents`.
- **A file that's piped in can be overwritten,** as by `cat s | out/scrub - --list l --out s`.
- **A lone CR doesn't count as a line end** in the report or in errors.
- **Some input is slow.** A 9 MB file with 50,000 secrets takes two or three seconds, but 40,000 bare
  settings such as `token=X` on one line take ten seconds or so. A file with sensitive or excepted name
  and value pairs is read twice. Nesting has no limit, but text that's contrived to have thousands of
  layers of escapes or of unclosed brackets can take minutes.
- **Large input takes a lot of memory.** Expect about 60 times the file's size, 100 times if it's mostly
  base64 text, and up to 400 times the size of the secrets.

## The list

Write one rule on each line. Case is ignored, and a line that starts with `#` is a comment.

| Rule | Matches |
|-|-|
| `password` | that key, at any depth |
| `*token*` | any key that contains `token` |
| `db.key` | `key` directly inside `db`, at any depth |
| `$.servers[*].key`, `$.servers[0]` | that path from the top of the file |
| `!TokenLifetimeMinutes`, `!db.user` | what that rule would, as an exception |

A path goes on into a string, whether it holds JSON, a connection string or base64. A flattened key such
as `"db.key"` or `"Db:Key"` counts as nested keys.

The line whose match ends deepest in a value's path decides whether it's sensitive, and an exception
wins a tie. The order of the lines doesn't matter.

| List | Keeps | Replaces |
|-|-|-|
| `*password*` and `!PasswordPolicy` | `PasswordPolicy.MinLength` | `PasswordPolicy.DefaultPassword` |
| `credentials` and `!credentials.user` | `credentials.user` | the rest of `credentials` |

- A sensitive string is still replaced whole, though an excepted value inside it isn't a further secret.
- No exception keeps a copy of a secret, or what's replaced whatever the list says, such as an address's
  password.
- If a line matches a setting's last word, an exception that needs the words in front overrules it only
  if the exception has a space, or the words are a pair's name. So with `key`, it takes `!public key`, and
  not `!public*`, to keep `public key=X`.
- A line that was overruled has still matched, so the report doesn't name it.
- A list of only exceptions is refused, as is a `!` that's followed by nothing or by another. To match a
  key that begins with `!`, write `.!key`.

## What's replaced

### What the list makes sensitive

Every string and number at or below a key that the list matches is a secret, even in JSON that has been
commented out or cut short. A listed name also marks a secret in the forms below, which may be in a
connection string, a URL's query, a command line or a comment.

| Form | Example | What's replaced |
|-|-|-|
| A setting | `token=X` or `token: X` | The value is. |
| An option | `--token X`, `-token X` or `["--token", "X"]` | The next word or item is, unless it's another option. |
| A pair | `{"name": "TOKEN", "value": "X"}` | The `value` is. The name has to be a string, and may be under `key` instead. Those three words may be in any case and order. |
| JSON after a name | `token={"a": ["X"]}` | The whole object or list is, even over several lines, and each value in it is a secret too. An empty one stays. |
| ODBC's braces | `token={a;b}` | What's inside the braces is, if they don't hold JSON. |
| A YAML block | `token: \|` or `token: >` | The text on the lines below is, and the mark stays. |

A YAML block's mark may have a `+`, a `-` or a digit after it. The block is made of the following lines
that are blank or are indented past the start of its name, within one string, comment or run of base64.
It's replaced as a sensitive string is, from its first nonblank character to its last. The text that's
left when the first line's indentation is taken off every line is a secret too.

An unquoted `true`, `false` or `null`, in any case, isn't a secret after `name=`, `name:` or an option.

### What's a secret whatever the list says

- The password of an address is one, in `scheme://user:X@host` and in the forms that Oracle's JDBC driver
  and Go's MySQL driver use.
- So is the user of an `http` or `https` address whose password is missing or empty, as in
  `https://X@github.com`.
- So is the value of a `name=value`, an option or a pair whose name ends in `password`. The name `pwd`
  counts too, unless its value is a shell's folder.
- So is the password of a login in base64, which is described below.

### Escapes and copies

All of these are also found in text that still has JSON's escapes of punctuation, such as `\/`, `\u0026`
and `\u0022`. The escapes around the secret stay. A command may be percent-encoded too, as in
`?c=deploy%20--token%20X` or `?c=deploy+--token+X`.

Once a secret is identified, its copies are replaced as well. A copy may be under any mix and depth of
backslash and percent escapes. It may have `+` for a space, or have its quotes doubled any number of times.

## Base64

A stretch of base64 is called a run. The program opens each run that holds text, and reads that text like
any other string, to any depth. If something in it is replaced, the run is encoded again. For example,
`Basic YXBwOnB3LTE3` becomes `Basic YXBwOl9fU0VDUkVUXzFfXw==`, which holds `app:[REDACTED]`. The report
gives the line where the run starts:

```text
line 3: [REDACTED] in base64 at $.auth.password (identified)
```

**What counts as a run.** A run is a longest stretch of letters, digits and either `+/` or `-_`. It has all
of its padding or none, and at least eight characters in all. It may be in any string, key or comment,
under any escapes. It's opened if it decodes to UTF-8 that has no control characters but tabs and line
ends. If two runs overlap, the longer is opened, or the first if they're equally long.

**Runs of several lines.** A run may go on over a line end after 64 or 76 characters. If all of its lines
together aren't text, the first and the last are tried apart from the rest, so that a word on the next
line doesn't hide a secret. This means that wrapped binary data is partly opened, if its first line, its
last line or all those between them happen to be text.

**Logins.** A run is a login if its text has a colon, and it either follows `Basic` and a space or is the
whole value of `auth` or `_auth`. All that follows the first colon is a secret, apart from one final line
end. If that's empty, the user is the secret.

**Secrets that are in base64 themselves.** A secret that is or has a run gets a plain placeholder, and the
run is searched too. If the secret is just one run and isn't a login, its decoded text is another secret,
again without one final line end.

**How a run is written again.** It's put on one line, with no escapes. It uses `-_` if it had either of
those, and it's padded unless it lacked its padding before. If its new characters happen to spell a
secret, that's replaced too, and the run may then no longer decode.

## What's proved, and what's tested

**Finding the secrets is only tested,** and so is telling where each one begins and ends. Everything below
is about the secrets that were identified. If one is missed, or its end is misjudged, no check notices.

The main claims are on `scrub` in src/scrub.stet, in terms that src/promises.stet defines, and in
src/main.stet. They hold whenever a result is written. To check them and run the tests, use
`stet prove --thorough` and then `stet test --thorough --scripts`.

### Checked on every run

Before it writes anything, the program searches its own output for the secrets. It's proved that this
search is given every identified secret, and that it misses no copy under any mix and depth of backslash
and percent escapes.

- **The result is commented JSON, and none of its strings, numbers, keys or comments spells a secret.** In a
  string or a key, JSON's own escapes are undone first. A key is let off if a rule has it as a name, even
  as one step of a path. If the search finds a secret, other placeholders are tried, and if none is safe,
  nothing is written.
- **No base64 that's opened in the result holds a secret.** Base64 of binary data isn't searched.
- **The report doesn't show a secret in any of those ways.** It's masked until none is left.

The search relies on the JSON reader, on the code that undoes one layer of escapes, and on the code that
finds and opens runs. Those are only tested. So is finding a copy that has `+` for a space, or that has
its quotes doubled.

### Proved

Where a proof leaves nearby work out, that's named below it.

- **Outside base64, every byte of an identified secret is replaced.** The secret gets its own placeholder,
  unless it's replaced as part of something longer or directly follows another replacement.

  It's only tested that those two cases arise just when they should.
- **Two replacements have the same placeholder exactly when they're for the same secret,** inside base64
  or outside it.

  Telling which secret a copy spells is only tested.
- **Apart from its replacements, the file is kept byte for byte.** The only changes are the placeholders,
  quotes that are added for a number, and new characters for each run that's encoded again.

  It's only tested that nothing but secrets and their copies is chosen for replacement, that only runs
  with one inside are encoded again, and that the quotes go in the right place.
- **A run's new characters are the base64 of its text with only those changes,** apart from their padding
  and any copy that they happen to spell.

  It's only tested that the text gets all of its replacements, though the search above looks there too.
- **A report that needs no masking has an entry for each replacement,** with its placeholder, in the file's
  order. Outside base64, each entry gives the line of the result that has its placeholder.

  The entries' paths are only tested, and so is all of a report that had to be masked. Inside base64, so
  are the entries' lines, their order, and the entries for copies in new characters.
- **A rule wins exactly when it ends deeper than every exception,** given the lines that match one name
  and how deep each of them ends.

  Which lines match, how deep they end, and what that means below the name or in free text are only
  tested. It's also only tested that the list's order never changes the scrubbed settings, and that no
  exception keeps a password.
- **Only the scrubbed result is passed on to be written,** and it's made from the settings and the list that
  were read. So nothing is saved if the settings are refused.
- **A named output isn't written until it has been compared with the inputs,** and found to be neither the
  list nor a named settings file.

  The comparison itself is only tested, and so is the check on a file that's given by `< FILE`. A file
  that's piped in isn't protected, and where the shell sends standard output isn't checked.

### Only tested

It's also only tested that valid settings aren't refused, that nested documents stay valid, that errors
don't quote the settings, and that the command ends without a panic. The scripts in test/ run the built
program, on very large inputs too. Besides their examples, these files have tests that draw their inputs:

| In src/ | What it expects |
|-|-|
| model.tests | Settings are built from a recipe with secrets, and again with placeholders. Scrubbing the first gives the second, through layers of base64 too. |
| paths.tests | A list selects just what a plain model of its rules and exceptions does, in any order, and the whole report matches. |
| addresses.tests | A password in each form of address is replaced from its first byte to its last, and so is its copy. A port that's a variable is read as a number is. |
| forms.tests | A secret in each form of setting is replaced in the same way, even after escaped quotes. A rule with a star ends a value as the exact name does, and a switch stays. |
| logs.tests | A password in text that has JSON's escapes is replaced exactly, whichever marks were escaped, and the escape after it stays. |
| blocks.tests | Just a YAML block's text is replaced, in a string, a comment or base64, and so is a copy that isn't indented. |
| structured.tests | JSON after a sensitive name is replaced whole, and so is a copy of each value in it. |
| apart.tests | An option's or a pair's value is a secret just when `name=value` would be, in comments and strings too, and an option's in a query. |
| fragments.tests | A path selects the same value when its JSON is commented out, cut short or in single quotes. |
| overlaps.tests | Exactly the copies are replaced, when secrets overlap each other and their placeholders. |
| jumble.tests | Jumbled text keeps its other bytes and its documents, and a separate decoder finds no secret, even in base64. The list's order changes nothing, and no exception keeps a password. |
| main.tests | The error for damaged settings is the same whatever secrets they hold. |
