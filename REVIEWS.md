# Reviews

## 2027-01-07, at 7776400

I ran the built program on about 250 hand-written settings: command lines, addresses, logs, YAML and
JSON inside strings, base64, and lists with exceptions. I also tried outputs that are links to the
inputs, a file cut short, a full disk, and the program piped into itself. Thirty large files, of up to
4 MB, each took under 3 s. 150,000 fuzzed files gave no panic or refusal, and reversing the list, for
some of them, never changed the settings.

### Bugs, worst first

Each leaves a secret, or part of one, in the result, and exits with 0.

1. **With a rule that has a star, a setting in a command takes the words after it, and its copies stay.**
   - List: `*token*`
   - Input: `{"cmd": "docker run -e API_TOKEN=tk-77 shop", "h": "Bearer tk-77"}`
   - Right: `{"cmd": "docker run -e API_TOKEN=[REDACTED] shop", "h": "Bearer [REDACTED]"}`, which is
     what the list `api_token` gives. NOTES.md ends a value "at a space among other words".
   - Got: `{"cmd": "docker run -e API_TOKEN=[REDACTED]", "h": "Bearer tk-77"}`. `shop` is lost too.
   - The same goes for `export TOKEN=tk-77 && npm start`. With `*password*`, it goes for the comment
     `// Set DB_PASSWORD=pw-17 before you start.`, whose copies are replaced if that rule isn't listed.

2. **An exception that matches the shell's word `export` keeps the token after it.**
   - List: `*token*` and `!*exp*`
   - Input: `{"cmd": "export API_TOKEN=tk-77; export A=b; npm start", "TokenExpiry": 30}`
   - Right: `tk-77` is replaced, and 30 is kept. The exception doesn't match `API_TOKEN`. NOTES.md lets
     it count the words in front only where they're "plainly one name: between semicolons", and these
     are a command and a name, with no semicolon before them.
   - Got: the input unchanged, and `0 replacements`.
   - `!*port*` does the same, even against the exact rule `token` in `export TOKEN=tk-77;`.

3. **JSON that's the bare value of a listed name is only partly scrubbed.**
   - List: `credentials`
   - Input: `{"env": "CREDENTIALS={\"db\":{\"pass\":\"pw-17\"},\"api\":\"tk-77\"}"}`
   - Right: neither `pw-17` nor `tk-77` is left, as when the JSON is in single quotes. README.md replaces
     every string at or below a listed key, and in NOTES.md each value in a sensitive string's JSON is a
     secret too.
   - Got: `{"env": "CREDENTIALS={[REDACTED]},\"api\":\"tk-77\"}"}`
   - Copies stay even if the JSON is flat: `"note": "was pw-17"` is kept beside
     `CREDENTIALS={"user":"ann","pass":"pw-17"}`.

4. **A password with a space is cut short in a list of arguments.**
   - List: `token`
   - Input: `{"args": ["--password=blue moon"]}`
   - Right: `["--password=[REDACTED]"]`. The item is one argument, so its end is no guess, and
     `["--password", "red sun"]` is replaced whole.
   - Got: `["--password=[REDACTED] moon"]`. So too for `-Ddb.password=blue moon`, and in the command
     `run "--password=blue moon" x`.

5. **An option's value stays if the command's line is continued before it.**
   - List: `token`
   - Input: `{"cmd": "run --password \\\n  pw-17 \\\n  --x"}`
   - Right: `pw-17` is replaced. In NOTES.md the value is the option's next word, and the backslash
     isn't one.
   - Got: the input unchanged, and `0 replacements`.

6. **A valid URL keeps a password that has digits, a semicolon and an equals sign.**
   - List: `token`
   - Input: `{"u": "postgres://app:2024;x=y@db/shop"}`
   - Right: `postgres://app:[REDACTED]@db/shop`. A URL's password may have both marks unescaped, and
     NOTES.md says that a valid URL is read as one.
   - Got: the input unchanged, and `0 replacements`.

### For the owner to decide

These follow from a limit in README.md or NOTES.md, or lie just outside what they promise. I saw each,
and none gets a warning of its own.

- **A value on the following lines stays, though the report says that it was replaced.** In YAML's
  `private_key: |` only the `|` is taken as the secret, and in TOML's `tokens = [` only the `[`. Every
  other `|` or `[` in the file's strings is then replaced as a copy. `password:` with its value on the
  next line is passed over.
- **Some common forms of a listed name aren't read:** `X-Api-Key:tk-88` with no space,
  `"password" = "pw-17"`, `'password' => 'X'`, `?api+key=X` and `<password>X</password>`. Nor are the
  pairs `<add key="DbPassword" value="X"/>` and, in YAML with no quotes, `name: DB_PASSWORD` and `value: X`.
- **A guessed end that's too late leaves the copies,** as in `run --password pw-17; echo ok`,
  `PGPASSWORD=X psql mydb`, `PASSWORD=X # the prod one`, `?token=X&amp;b=2` and
  `Db{user=ann, password=X} failed`. One that's too early leaves the rest, as in `PASSWORD=ab&cd=ef`.
- **These addresses keep their passwords:** `pg://ann:123/x@db` and `ann:blue moon@tcp(db)/x`. So does
  `["--password", "-abc123"]`.
- **Base64 with a control character or Latin-1 isn't opened.** So `AGFwcABwdy0xNw==`, a SASL login, keeps
  a copy of `pw-17`, and a `Basic` login with a Latin-1 `é` stays whole.
- **A secret can be guessed from where it's replaced.** The password `postgres` turns an address into
  `[REDACTED]://…`, and `m` makes the report say `4 replace***ents`. A key that's any step of a listed
  path stays, though it's also a password.
- **A rule with a star takes a harmless setting for the words in front of it.** `*token*` replaces the
  port in `token-server --port=80`, and then 8080 becomes two placeholders.
- **`cat s | scrub - -l l -o s` overwrites the settings,** since a pipe's source can't be seen.
- **In a file whose lines end in a lone CR,** every entry and error is on line 1.
