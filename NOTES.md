# Notes

## Rules that must always hold
1. No secret that was identified is left in a value or shown in the report, however deeply it's escaped,
   and even if the runs of base64 there are opened to any depth.
2. Equal secrets get the same placeholder, inside and outside base64, and different secrets get
   different ones.
3. No error message quotes my settings.
4. Everything that isn't a secret stays as I wrote it, and the result is still commented JSON. A run of
   base64 is only rewritten if it has a secret, and its text then differs only by its replacements.
5. My input files are never overwritten, and settings that can't be read produce no output.
6. The order of the list's lines never changes the scrubbed settings.
7. No exception keeps what's a secret whatever the list says, or a copy of a secret.

## Other rules

### The inputs
- The settings have to be UTF-8. A byte-order mark, trailing commas and repeated keys are kept.
- A list is refused if it's empty, or if a rule has a quote, a comma, a trailing comment, `..` or `**`.
  Blanks after a `!` are ignored.

### What's a secret
- An empty string is never a secret, and the file's own `true`, `false`, `null` and punctuation are never
  replaced. A `"true"` in quotes is a secret, even as a pair's value or after an option in a list.
- A number that is a secret, or has a copy of one in it, becomes a string. `4821` and `"4821"` are the
  same secret.
- If a sensitive string holds JSON, each value in that is a secret too. If it's a connection string, only
  its password and listed settings are.
- A bare value or a block that's a secret, inside a secret, inside a secret, isn't searched for further
  secrets.

### Rules and exceptions
- Each step of a flattened key counts toward how deep a match ends. A line has matched if it matches any
  way to read a name in free text.
- A pair's name ends as deep as its `value`, and an option in a list as deep as the item after it. So
  `!env[1].value` and `!args[1]` keep those, while `!env[1]` and `!args` don't.
- An excepted option or bare setting is read as if the list didn't have it. So its value is searched
  like any other text, and its name isn't a step in the paths there. But a name with a space or `$`
  still ends the value before it.

### Addresses
- `git+https` counts as `https`. A user that has a password or another scheme is a secret only if the
  list matches `user`.
- A URL's password may have an unescaped `@`, `#` or `?`. It may have a slash too, unless the URL is valid
  as it stands. An address ends where another begins, at a `name=value` after its host, and at a secret
  setting.
- Where a port would be, `${NAME}` or `$NAME` is read as a number is, if NAME has only capitals, digits and
  underscores.

### Settings in free text
- A name may be written as `-Dname` or `Db:Key`. `PWD` or `pwd` is a shell's folder if its value looks
  like a path or a variable, outside a query or a list with semicolons.
- A name may have a space or `$`, and other words before it. Before a colon, several words only count for
  a rule that has a space, so `*token*` doesn't match `The token expires at: noon`. In a query, a name's
  space may be `%20`.
- An unquoted `name=value` ends at `&` or `#` in a query, at `;` where settings are separated by
  semicolons, and at a space among other words or before a command's options. If it starts a line, it
  runs to the next `name=`. If a line matches the name's last word, even by a star, the words in front
  are other words, unless a rule with a space matches them all.
- JSON after `name=` or an option ends at its last bracket if what follows could follow a closing quote.
  Otherwise, as in `password=[7]x`, it's just the start of a bare value.
- Inside `(`, `[` or `{` that were opened before its name, in the same string or comment, a bare value
  leaves out the final brackets that close those, and one comma before or after them. A bracket that
  the value opens and closes is its own, unless that would leave an outer one open.
- `"name": value` is read as a member, and a listed `name: value` runs to the end of its line. Paths
  follow the text's brackets, from one comment to the next if nothing's between them. In a list, a string
  or a number that stands alone between commas or line ends is an item.
- For a YAML block, a name starts at its first word or its quote, even if the list only matches its end,
  as `token` does in `Access Token`. Columns count from the start of the line, or of the string or the
  comment if that's later, and a tab is one.

### Options and pairs
- An option's value is all of its next word. A word or an item that begins with `-` is another option,
  unless it's a word in quotes or a JSON number. The start of a secret setting with a space in it isn't a
  value either.
- An item that's been commented out just after an option is a secret, and so is the live one. An option
  that's been commented out doesn't make a live item a secret.
- A pair's name is matched where its object is, so `env[*].token` selects the pair in `env` that's named
  `TOKEN`. A live name selects a commented-out `value` too, but not the other way around. The members
  of a string or a series of comments that are in no braces count as one object.
- If an object has several names, one that's excepted doesn't overrule another that's sensitive. If it's
  named as a password, all that's in its `value` is a secret, at any depth.

### Escapes
- A `+` in a query's secret is a space, unless the reading with the `+` is a secret elsewhere.
- A secret that's written `password=a\/b` is `a/b`, unless `a\/b` is a secret elsewhere, or it has other
  backslashes that can't be JSON's. Escapes such as `\n` aren't undone outside quotes.
- Text with a `\"` outside quotes is unescaped as far as the next plain quote. But the setting, the list or
  the object that has that quote is read as it's written, and so is a value on a later line that has
  backslashes and no `\"`.

### Copies
- Copies in keys and comments are replaced too. The only key that's kept is one of the file itself that's
  just a rule's name, as in `"password": "password"`. An exception's names don't count for that.
- If one secret lies inside another, the longer is replaced. If two overlap, both placeholders are written.
- A copy that ends inside an escape takes all of it, unless it's complete in front of the escape's
  backslashes, as `a%5C` is in `a%5C\u0026`.
- The quotes that may be doubled in a copy are `'`, `"` and `}`. All of one kind have to be doubled
  equally often, and the extra ones at either end of the copy stay.

### Base64
- An ordinary word may be a run. `cloudsql` is `rZ.vʥ`, so it's encoded again if `Z` is a secret.
- A run's size counts its padding, but not its escapes or line ends. Padding that's cut short isn't part
  of it, nor is a `//` in front, and the spare bits of its last character are ignored. A value is just one
  run even if one line end follows the run.
- `auth` may end a flattened key, as in `//host/:_auth`, or name an option or a pair. A bare run is its
  whole value if a blank, a separator or a closing mark follows. `Basic+` counts as `Basic` and a space.
- A path goes on into a run from the key or the quoted setting that has it. The name of a bare
  `name=RUN` isn't a step, just as it isn't for `name={...}`.
- A run with a replacement inside is encoded again even if a copy takes some of its old characters. Any
  part of that copy outside the run is replaced. But it isn't encoded again if copies take all but its
  padding, or if an identified secret takes any of it.
- What a replacement leaves beside it is opened too, if that's a run by itself.
- A copy in a run's new characters is reported after the run's own replacements, and doesn't count for
  the numbering. If it leaves a scrap of the run that decodes to show a secret, the scrap is replaced too.

### Placeholders and the report
- Placeholders are numbered as they first appear, as if the result's runs were decoded in place. One that
  the file already has, even in base64, or that would contain a secret, is skipped. If that rules out
  `__SECRET_1__`'s style, or if a placeholder and its neighbors would spell a secret, it's
  `--hidden-b--`, then `~~B~~`.
- If the quotes around a nested number would spell a secret, only the file's own numbers get quotes.
- If no style of placeholder is safe because a run's padding came or went, every run that's encoded
  again keeps the equals signs that it had, though they may not fit.
- A secret that the report would spell, escaped or not, as one of its own words or numbers or as part of
  a path, is shown as `***`.
- The report says `in a comment in base64 at` or `in the key in base64 at`, whichever is inside the other.
