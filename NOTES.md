# Notes

## Open questions
- **Should copies in keys and comments be replaced?** SPEC.md only says "in a value". They are, since
  a secret leaks just as well from there. But a key of the file itself that's just one of the list's
  names is kept, so `"password": "password"` keeps its key.
- **Should a very short secret be replaced inside other words?** SPEC.md says "wherever it occurs", so
  it is. A secret such as `1` makes the result hard to read, but nothing leaks.

## Rules that must always hold
1. No secret that was identified is left in a value, however deeply it's escaped.
2. Equal secrets get the same placeholder, and different secrets get different ones.
3. The report never contains a secret, and no error message quotes my settings.
4. Everything that isn't a secret stays as I wrote it, and the result is still commented JSON.
5. My own files are never overwritten, and settings that can't be read produce no output.
