// Searches the finished file for secrets. It starts again from the bytes, so it doesn't rely on how
// they were made.
import ./copies { Finder }
import ./escapes
import ./jsonc { Token }
import ./sensitive { Rules }

pub fn has_none(scrubbed: [u8], secrets: Finder, rules: Rules) -> Bool {
  tokens = jsonc.read_document(scrubbed) catch jsonc.SyntaxError(_) {
    panic("a replacement made the settings invalid")
  }

  tokens.all(token => is_safe(token.kind, scrubbed[token.start..token.end], secrets, rules))
}

fn is_safe(kind: jsonc.Kind, spelling: [u8], secrets: Finder, rules: Rules) -> Bool {
  match kind {
    :open_object | :open_list | :close | :literal => true
    :comment | :number => not secrets.has_copy_at_any_depth(spelling)
    :string => is_safe_string(spelling, secrets)
    :key =>
      is_safe_string(spelling, secrets) or rules.has_name(escapes.unescape(spelling, :backslash))
  }
}

// A string's outermost escapes are JSON's, so those are undone first.
fn is_safe_string(spelling: [u8], secrets: Finder) -> Bool {
  if not spelling.has('\\') { return not secrets.has_copy_at_any_depth(spelling) }

  not secrets.has_copy(spelling)
    and not secrets.has_copy_at_any_depth(escapes.unescape(spelling, :backslash))
}
