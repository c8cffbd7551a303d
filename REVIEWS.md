# Reviews

## 2027-01-07, at 7776400

I ran the built program on about 250 hand-written settings: command lines, addresses, logs, YAML and
JSON inside strings, base64, and lists with exceptions. I also tried outputs that are links to the
inputs, a file cut short, a full disk, and the program piped into itself. Thirty large files, of up to
4 MB, each took under 3 s. 150,000 fuzzed files gave no panic or refusal, and reversing the list, for
some of them, never changed the settings.

### Bugs, worst first

Each leaves a secret, or part of one, in the result, and exits with 0.

1. **With a rule that has a star, a setting in a command takes the words after it, and its copies stay.**
   - List: `*token*`
   - Input: `{"cmd": "docker run -e API_TOKEN=tk-77 shop", "h": "Bearer tk-77"}`
   - Right: `{"cmd": "docker run -e API_TOKEN=[REDACTED] shop", "h": "Bearer [REDACTED]"}`, which is
     what the list `api_token` gives. NOTES.md ends a value "at a space among other words".
   - Got: `{"cmd": "docker run -e API_TOKEN=[REDACTED]", "h": "Bearer tk-77"}`. `shop` is lost too.
   - The same goes for `export TOKEN=tk-77 && npm start`. With `*password*`, it goes for the comment
     `// Set DB_PASSWORD=pw-17 before you start.`, whose copies are replaced if that rule isn't listed.

2. **An exception that matches the shell's word `export` keeps the token after it.**
   - List: `*token*` and `!*exp*`
   - Input: `{"cmd": "export API_TOKEN=tk-77; export A=b; npm start", "TokenExpiry": 30}`
   - Right: `tk-77` is replaced, and 30 is kept. The exception doesn't match `API_TOKEN`. NOTES.md lets
     it count the words in front only where they're "plainly one name: between semicolons", and these
     are a command and a name, with no semicolon before them.
   - Got: the input unchanged, and `0 replacements`.
   - `!*port*` does the same, even against the exact rule `token` in `export TOKEN=tk-77;`.

3. **JSON that's the bare value of a listed name is only partly scrubbed.**
   - List: `credentials`
   - Input: `{"env": "CREDENTIALS={\"db\":{\"pass\":\"pw-17\"},\"api\":\"tk-77\"}"}`
   - Right: neither `pw-17` nor `tk-77` is left, as when the JSON is in single quotes. README.md replaces
     every string at or below a listed key, and in NOTES.md each value in a sensitive string's JSON is a
     secret too.
   - Got: `{"env": "CREDENTIALS={[REDACTED]},\"api\":\"tk-77\"}"}`
   - Copies stay even if the JSON is flat: `"note": "was pw-17"` is kept beside
     `CREDENTIALS={"user":"ann","pass":"pw-17"}`.

4. **A password with a space is cut short in a list of arguments.**
   - List: `token`
   - Input: `{"args": ["--password=blue moon"]}`
   - Right: `["--password=[REDACTED]"]`. The item is one argument, so its end is no guess, and
     `["--password", "red sun"]` is replaced whole.
   - Got: `["--password=[REDACTED] moon"]`. So too for `-Ddb.password=blue moon`, and in the command
     `run "--password=blue moon" x`.

5. **An option's value stays if the command's line is continued before it.**
   - List: `token`
   - Input: `{"cmd": "run --password \\\n  pw-17 \\\n  --x"}`
   - Right: `pw-17` is replaced. In NOTES.md the value is the option's next word, and the backslash
     isn't one.
   - Got: the input unchanged, and `0 replacements`.

6. **A valid URL keeps a password that has digits, a semicolon and an equals sign.**
   - List: `token`
   - Input: `{"u": "postgres://app:2024;x=y@db/shop"}`
   - Right: `postgres://app:[REDACTED]@db/shop`. A URL's password may have both marks unescaped, and
     NOTES.md says that a valid URL is read as one.
   - Got: the input unchanged, and `0 replacements`.

### For the owner to decide

These follow from a limit in README.md or NOTES.md, or lie just outside what they promise. I saw each,
and none gets a warning of its own.

- **A value on the following lines stays, though the report says that it was replaced.** In YAML's
  `private_key: |` only the `|` is taken as the secret, and in TOML's `tokens = [` only the `[`. Every
  other `|` or `[` in the file's strings is then replaced as a copy. `password:` with its value on the
  next line is passed over.
- **Some common forms of a listed name aren't read:** `X-Api-Key:tk-88` with no space,
  `"password" = "pw-17"`, `'password' => 'X'`, `?api+key=X` and `<password>X</password>`. Nor are the
  pairs `<add key="DbPassword" value="X"/>` and, in YAML with no quotes, `name: DB_PASSWORD` and `value: X`.
- **A guessed end that's too late leaves the copies,** as in `run --password pw-17; echo ok`,
  `PGPASSWORD=X psql mydb`, `PASSWORD=X # the prod one`, `?token=X&amp;b=2` and
  `Db{user=ann, password=X} failed`. One that's too early leaves the rest, as in `PASSWORD=ab&cd=ef`.
- **These addresses keep their passwords:** `pg://ann:123/x@db` and `ann:blue moon@tcp(db)/x`. So does
  `["--password", "-abc123"]`.
- **Base64 with a control character or Latin-1 isn't opened.** So `AGFwcABwdy0xNw==`, a SASL login, keeps
  a copy of `pw-17`, and a `Basic` login with a Latin-1 `é` stays whole.
- **A secret can be guessed from where it's replaced.** The password `postgres` turns an address into
  `[REDACTED]://…`, and `m` makes the report say `4 replace***ents`. A key that's any step of a listed
  path stays, though it's also a password.
- **A rule with a star takes a harmless setting for the words in front of it.** `*token*` replaces the
  port in `token-server --port=80`, and then 8080 becomes two placeholders.
- **`cat s | scrub - -l l -o s` overwrites the settings,** since a pipe's source can't be seen.
- **In a file whose lines end in a lone CR,** every entry and error is on line 1.

## 2027-01-07, at 68c4ac2

The code is as it was for the review above, so its six bugs are still open, and I haven't repeated them.
I looked at what one part of a string does to the next, by putting 21 forms of a secret before and after
54 scraps of shell. I also put 1,188 passwords with punctuation through 32 ways of quoting and encoding
them. By hand I tried about 250 more: drivers' addresses, commented-out blocks, odd rules, wrapped base64
and odd outputs, such as pipes and missing folders. Nothing panicked, and no input was overwritten.
JSON's, YAML's, ODBC's and libpq's quoting held, as did encoded URLs. The slowest input, with 80,000
passwords on one line of 2.5 MB, took 5 s.

### Bugs, worst first

The list is `token` in each, and each exits with 0.

1. **After a `\"` that's outside quotes, the next secret in double quotes stays whole.**
   - Input: `{"cmd": "app --opt={\\\"a\\\":1} --password \"pw-17\""}`, which is the command
     `app --opt={\"a\":1} --password "pw-17"`.
   - Right: `pw-17` is replaced, as it is after `--opt={}`. README.md replaces the word after
     `--password` whatever the list says.
   - Got: the input unchanged, and `0 replacements`.
   - It reaches later lines too. A script with `echo \"Starting\"` keeps the password in the
     `export PASSWORD="pw-17"` below it. `token: "pw-17"` and `["--token", "pw-17"]` stay there as well.

2. **An address whose port is a variable takes everything up to the line's next `@` as a password.**
   - Input: `{"cmd": "curl http://localhost:$PORT/api -d @body.json"}`
   - Right: no change, as with `8080` for `$PORT`. There's no secret, and NOTES.md's fourth rule keeps
     everything else. The `@` is in another word.
   - Got: `{"cmd": "curl http://localhost:[REDACTED]@body.json"}`
   - It can leak too. `{"cmd": "app http://localhost:$PORT/api --password p@ss-17"}` keeps `@ss-17`, and
     every `p` in the file's strings is replaced. With `8080` the whole password goes.
   - A plain port does it if a backtick or `]` follows, as in the comment
     ``// Open `http://localhost:8080` or mail ann@example.com``.

3. **A shell word is cut short at an escaped space or a joined quote, and the rest of the password stays.**
   - Input: `{"cmd": "app --password blue\\ moon --x"}`
   - Right: `{"cmd": "app --password [REDACTED] --x"}`. In NOTES.md an option's value is "the whole of
     its next word".
   - Got: `{"cmd": "app --password [REDACTED] moon --x"}`
   - The command `app --password 'ab'"'"'cd' --x`, which is how Python's `shlex.quote` writes `ab'cd`,
     becomes `app --password '[REDACTED]'"'"'cd' --x`. `PASSWORD='ab'"'"'cd' app` keeps `cd` too.

4. **A byte-order mark hides the first setting of a file in base64.**
   - Input: `{"env": "77u/VE9LRU49dGstNzcK"}`, which is a mark, `TOKEN=tk-77` and a line end, as some
     Windows editors save it.
   - Right: `tk-77` is replaced, as it is with no mark, in `VE9LRU49dGstNzcK`. The run is text, and its
     setting is listed.
   - Got: the input unchanged, `0 replacements` and `nothing matched line 1 of the list`.
   - `token: X` is missed too, and so is a plain string that begins with the mark.

5. **A valid URL keeps its password if the user has a semicolon.** The last review's sixth bug had one in
   the password.
   - Input: `{"u": "smb://CORP;ann:pw-17@files/share"}`, which is SMB's usual way to give a domain.
   - Right: `smb://CORP;ann:[REDACTED]@files/share`. README.md replaces the password of
     `scheme://user:PASSWORD@`, and NOTES.md reads a valid URL as one.
   - Got: the input unchanged, and `0 replacements`.

6. **A commented-out member whose value touches another comment takes the rest of the line, and its
   copies stay.**
   - Input:
     ```jsonc
     {
     // "token": "tk-77"/* old */, "port": 80,
     "h": "Bearer tk-77"}
     ```
   - Right: both `tk-77` are replaced, and nothing else. The value is in quotes, so its end is no guess.
   - Got: the second line is `// "token": "[REDACTED]`, and `Bearer tk-77` stays.
   - `// "token": "tk-77"// old` does the same.

7. **`false` and `null` become secrets after an equals sign, and break nested documents.**
   - Input: `{"cmd": "run --require-password=false", "doc": "{\"debug\":false}"}`
   - Right: no change. NOTES.md says that "`true`, `false`, `null` and empty strings are never secrets",
     and a listed `password: null` is kept.
   - Got: `{"cmd": "run --require-password=[REDACTED]", "doc": "{\"debug\":[REDACTED]}"}`, whose
     `doc` is no longer JSON.
   - So too for the log line `Db{user=ann, password=null}`, and for `?useToken=true` with `*token*`.

8. **An option with an empty value takes the next option as its secret.**
   - Input: `{"a": "run --password= --verbose", "b": "ls --verbose"}`
   - Right: no change. The password is empty, as in `host=h password= user=a`, which is kept.
   - Got: `{"a": "run --password= [REDACTED]", "b": "ls [REDACTED]"}`

### For the owner to decide

These follow from a limit in README.md or NOTES.md, or lie just outside what they promise. I saw each,
and none gets a warning of its own.

- **Wrapped base64 keeps a setting that's split between its lines** if they're indented, as in YAML, or
  are a run of `//` comments, or are 60 characters long, as Ruby writes them.
- **A secret that's only seen escaped isn't followed to its plain copies.** `was p@ss-17` stays beside
  `curl -d "password=p%40ss-17"`, and `was pw!17` beside `--password pw\!17`. A form with one parameter
  also gets a different placeholder than the same password in `password=p%40ss-17&x=1`.
- **A copy in a shell's quotes stays,** as `'ab'\''cd'` does when `ab'cd` is a secret.
- **Part of a sensitive string isn't a secret by itself.** `tk-77` stays elsewhere when the secret is
  `Bearer tk-77`, or `tk-77` and a line end. So do the values of a sensitive string's JSON, if that's cut
  short, in single quotes or percent-encoded.
- **An old value stays if it's commented out without its key,** as in `"token": /* "pw-16" */ "pw-17"`.
  So does the rest of a commented-out `"credentials": {` block, after a remark with a stray `]`.
- **The keys below a listed name stay,** so `"tokens": {"tk-77": "ann"}` shows the token in the result
  and in the report.
- **More guessed ends that leave the copies:** a setting in Markdown's backticks, `<http://h/?token=X>`,
  `{user: ann, password: X, port: 1}`, TOML's `'''X'''` and `jdbc:mysql://(host=h,password=X)/db`.
- **These logins stay whole:** `Basic` with two spaces after it, `npm_config__auth=RUN`, and Oracle's
  `JDBC:ORACLE:THIN:` in capitals.
- **Code is read as a setting.** `if (password === x)` makes `==` a secret, which is then replaced in the
  padding of unrelated base64 too.
