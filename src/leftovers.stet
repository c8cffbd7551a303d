// Searches the finished file for secrets. It starts again from the bytes, so it doesn't rely on how
// they were made.
import ./base64 { encodes }
import ./copies { Finder }
import ./escapes { spells, unescaped }
import ./jsonc { Token }
import ./sensitive { Rules }

// The settings are commented JSON, and none of their values, keys and comments gives away the
// secret.
pub spec fn is_free_of(settings: [u8], secret: [u8], rules: Rules) -> Bool {
  settings.size <= 1 << 48
    and jsonc.read_document(settings) returns tokens
    and every token in tokens {
      settings.slice(token.start, token.end) is some(text)
        and not gives_away(token.kind, text, secret, rules)
    }
}

spec fn gives_away(kind: jsonc.Kind, text: [u8], secret: [u8], rules: Rules) -> Bool {
  if kind is :open_object | :open_list | :close | :literal { return false }
  if kind is :number { return spells(text, secret) }
  if kind is :comment { return spells(text, secret) or encodes(text, secret) }

  value = unescaped(text, :backslash)
  is_listed_key = kind is :key
    and value.size <= 1 << 48
    and rules.has_name(value) returns _
    and rules.has_name(value)
  encodes(value, secret) or (not is_listed_key and (text.contains(secret) or spells(value, secret)))
}

pub fn has_none(scrubbed: [u8], secrets: Finder, rules: Rules) -> Bool {
  claim if result {
    every secret in secrets.spellings() { is_free_of(scrubbed, secret, rules) }
  }

  claim if not result {
    any secret in secrets.spellings() { not is_free_of(scrubbed, secret, rules) }
  }

  tokens = jsonc.read_document(scrubbed) catch jsonc.SyntaxError(_) {
    panic("a replacement made the settings invalid")
  }

  tokens.all(token => is_safe(token.kind, scrubbed[token.start..token.end], secrets, rules))
}

fn is_safe(kind: jsonc.Kind, spelling: [u8], secrets: Finder, rules: Rules) -> Bool {
  claim result
    == not any secret in secrets.spellings() { gives_away(kind, spelling, secret, rules) }

  match kind {
    :open_object | :open_list | :close | :literal => true
    :number => not secrets.has_copy_at_any_depth(spelling)
    :comment =>
      not secrets.has_copy_at_any_depth(spelling) and not secrets.has_copy_in_base64(spelling)
    :string | :key => {
      value = escapes.unescape(spelling, :backslash)
      not secrets.has_copy_in_base64(value)
        and (is_safe_string(spelling, secrets) or (kind is :key and rules.has_name(value)))
    }
  }
}

// A string's outermost escapes are JSON's, so those are undone first.
fn is_safe_string(spelling: [u8], secrets: Finder) -> Bool {
  claim result == not any secret in secrets.spellings() {
    spelling.contains(secret) or spells(unescaped(spelling, :backslash), secret)
  }

  if not spelling.has('\\') { return not secrets.has_copy_at_any_depth(spelling) }

  not secrets.has_copy(spelling)
    and not secrets.has_copy_at_any_depth(escapes.unescape(spelling, :backslash))
}
