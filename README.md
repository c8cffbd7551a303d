# scrub

Replaces the secrets in a commented JSON file with placeholders, so that you can attach it to a bug
report. It follows them into connection strings and into JSON that's stored inside strings, changes
nothing else, and reports where it made each replacement.

Build it with `stet release -o out/scrub`.

    scrub FILE --list LIST [--out OUT] [--report REPORT]

FILE may be `-` for standard input. The scrubbed settings go to standard output and the report to
standard error, unless you name files for them.

## An example

settings.jsonc:

```jsonc
{
  // The password was p@ss/w0rd last year too.
  "db": { "url": "postgres://app:[REDACTED]@db/shop", "pin": 4821 },
  "worker": "{\"apiToken\": \"tk-77\", \"login\": \"app:p@ss\\/w0rd\"}",
  "header": "Bearer tk-77",
}
```

sensitive.txt:

```text
# A name matches at any depth, and a path with $ starts at the top.
*token*
$.db.pin
```

`scrub settings.jsonc --list sensitive.txt` prints:

```jsonc
{
  // The password was __SECRET_1__ last year too.
  "db": { "url": "postgres://app:__SECRET_1__@db/shop", "pin": "__SECRET_2__" },
  "worker": "{\"apiToken\": \"__SECRET_3__\", \"login\": \"app:__SECRET_1__\"}",
  "header": "Bearer __SECRET_3__",
}
```

and reports:

```text
line 2: __SECRET_1__ in a comment at $ (copy)
line 3: __SECRET_1__ at $.db.url.password (identified)
line 3: __SECRET_2__ at $.db.pin (identified)
line 4: __SECRET_3__ at $.worker.apiToken (identified)
line 4: __SECRET_1__ at $.worker.login (copy)
line 5: __SECRET_3__ at $.header (copy)
6 replacements
```

The report also names any line of the list that matched nothing.

## The list

Write one rule on each line. Case is ignored, and a line that starts with `#` is a comment.

| Rule | Matches |
|-|-|
| `password` | that key, at any depth |
| `*token*` | any key that contains `token` |
| `db.key` | `key` directly inside `db`, at any depth |
| `$.servers[*].key`, `$.servers[0]` | that path from the top of the file |

A path goes on into a string, whether it holds JSON or a connection string. A flattened key such as
`"db.key"` or `"Db:Key"` counts as nested keys.

## What's replaced

- Every string and number at or below a key that the list matches.
- A listed setting in a connection string, a URL's query, a command line or a comment.
- Whatever the list says, the password of an address (`scheme://user:PASSWORD@`, and the forms of
  Oracle's JDBC and Go's MySQL drivers), any `name=value` whose name ends in `password`, and `pwd=`
  in a connection string.
- Every copy of those, under any mix and depth of backslash and percent escapes, with `+` for a space,
  or with its quotes doubled.

Other encodings, such as base64 and XML entities, aren't opened. Where a password in free text has no
quotes, its end has to be guessed (NOTES.md), so look over the result before you share it.

| Exit code | Meaning |
|-|-|
| 0 | The settings were scrubbed, even if they had no secrets. |
| 1 | The settings are invalid, or no placeholder would be safe. Nothing is written. |
| 2 | The command line or the list is wrong, an input can't be read, or an output is an input. |
| 3 | An output couldn't be written. |

## What's proved, and what's tested

Proved:

- When occurrences overlap, those that are chosen for replacement cover every byte of all that were
  found, and no other byte. Making the edits keeps every byte outside them, in order. Finding the
  occurrences, and turning the chosen ones into edits, is only tested.
- Two replacements are given the same placeholder exactly when their secrets are the same bytes.
  Decoding a secret to those bytes is only tested.
- The report doesn't contain the bytes of any identified secret. That's checked on every run, by
  masking until none is left, and the check is proved to miss none. That an escaped copy in a key is
  kept out of the report's paths is only tested.

Only tested: which values are secrets, that the result is still commented JSON, that errors don't
quote the settings, and that inputs are never overwritten. The main test builds settings from random
recipes, once with secrets and once with placeholders, and expects scrubbing the first to give the
second.

A 9 MB file with 50,000 secrets takes about two seconds. Memory is about 50 times the file's size, and
up to 300 times the secrets'. Nesting has no limit, but text that's contrived to have thousands of
layers of escapes or of unclosed brackets can take minutes.
