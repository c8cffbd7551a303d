// The terms of `scrub`'s claims. None of this is built into the program.
part of scrub

// What `scrub` worked from.
pub data Account { outline: Outline, secrets: List<List<u8>> }

// The piece's text is this secret. A plus in a query may be kept, if that gives another's text.
spec fn reads_as(piece: Piece, secret: [u8], outline: Outline) -> Bool {
  secret == piece.view.bytes
    or (piece.escaping is :form
      and is_identified(secret, outline)
      and keeping_plus(outline, piece) returns _
      and secret == keeping_plus(outline, piece))
}

spec fn is_identified(text: [u8], outline: Outline) -> Bool {
  any piece in outline.pieces { piece.is_secret and piece.view.bytes == text }
}

spec fn are_the_secrets(secrets: [List<u8>], among: [Piece], outline: Outline) -> Bool {
  every piece in among {
    if piece.is_secret {
      any secret in secrets { reads_as(piece, secret, outline) }
    }
  }
    and every secret in secrets {
      any piece in among { piece.is_secret and reads_as(piece, secret, outline) }
    }
}

// Every piece that was identified is among the secrets, and nothing else is.
pub spec fn Account.has_just_the_secrets(self) -> Bool {
  are_the_secrets(@secrets, @outline.pieces, @outline)
}

// Neither the settings nor the report spells a secret, however it's escaped.
pub spec fn Scrubbed.leaves_no_secret(self, rules: Rules) -> Bool {
  every secret in @account.secrets {
    leftovers.is_free_of(@settings, secret, rules) and not spells(@report, secret)
  }
}
