// Finds copies of secrets, however they're escaped.
import ./base64
import ./doubling { Doubles }
import ./edits { Hit }
import ./escapes { Escaping, Span, View, spells, unescaped }
import ./matcher { Matcher }
import ./pieces

part proofs/copies

// `span` is in the file, and `secret` is an index into the list of secrets.
pub data Occurrence { span: Span, secret: Int }

pub fn Occurrence.as_hit(self) -> Hit {
  Hit { start: @span.start, end: @span.end, secret: @secret, piece: pieces.file }
}

pub type Finder { matcher: Matcher, secret_of_spelling: List<Int>, doubles: Doubles }

// What's searched for: each secret, and its respellings.
pub spec fn Finder.spellings(self) -> [List<u8>] { @matcher.needles() }

pub spec fn is_spelling(spelling: List<u8>, secrets: [List<u8>]) -> Bool {
  any secret in secrets {
    spelling == secret
      or (secret.size <= 1 << 48
        and respellings(secret) returns _
        and respellings(secret).has(spelling))
  }
}

pub spec fn Finder.is_spelled_by(self, text: [u8]) -> Bool {
  opaque
  any spelling in @spellings() { spells(text, spelling) }
}

pub fn Finder.new(secrets: [List<u8>]) -> Finder {
  claim every secret in secrets { result.spellings().has(secret) }
  claim every spelling in result.spellings() { is_spelling(spelling, secrets) }

  // These come first, so that one secret is never taken for another's respelling.
  var spellings = Map<List<u8>, Int>()
  for index, secret in secrets {
    invariant every done in secrets[..index] { spellings.has(done) }
    invariant every known, _ in spellings { is_spelling(known, secrets) }

    spellings[secret] = index
  }

  for index, secret in secrets {
    invariant every done in secrets { spellings.has(done) }
    invariant every known, _ in spellings { is_spelling(known, secrets) }

    for spelling in respellings(secret) {
      invariant every known, _ in spellings { is_spelling(known, secrets) }

      _ = spellings.get_or_insert(spelling, index)
    }
  }

  Finder {
    matcher: Matcher.new(spellings.keys()),
    secret_of_spelling: spellings.values(),
    doubles: Doubles.new(secrets),
  }
}

// A plus or a doubled quote doesn't show that it's an escape, so the secret is encoded to meet it.
fn respellings(secret: [u8]) -> List<List<u8>> {
  var quoted = [copy secret] + doubling.quotes.map(quote => double_inner(secret, quote))
  quoted + quoted.map(spelling => spelling.replace(" ", "+"))
}

// A quote at either end stays single, or the match could swallow the quote that ends a string.
fn double_inner(secret: [u8], quote: Str) -> List<u8> {
  start = secret.find_where(byte => byte != quote[0]) else return copy secret
  end = (secret.find_last_where(byte => byte != quote[0]) else start) + 1
  concat([secret[..start], secret[start..end].replace(quote, quote.repeat(2)), secret[end..]])
}

pub fn Finder.has_copy(self, text: [u8]) -> Bool {
  claim result == any spelling in @spellings() { text.contains(spelling) }

  matches = @matcher.find_all(text)
  prove if matches.first() is some(found) {
    appears_at(text, @spellings()[found.needle], found.start)
  }

  not matches.is_empty()
}

// Searches the text, and all that it can be decoded to by undoing escapes in any order.
pub fn Finder.has_copy_at_any_depth(self, text: [u8]) -> Bool {
  claim result == @is_spelled_by(text)

  if not text.has('\\') and not text.has('%') { return @has_copy(text) }

  var layer = Set.of([copy text])
  while not layer.is_empty() {
    invariant @is_spelled_by(text) == @is_spelled_by_any(layer)

    var next_layer = Set<List<u8>>()
    for spelling in layer {
      invariant if @is_spelled_by_any(next_layer) { @is_spelled_by(text) }
      invariant every done in layer {
        if not _rest.has(done) and @is_spelled_by(done) { @is_spelled_by_any(next_layer) }
      }

      if @has_copy(spelling) { return true }
      spec before = next_layer
      add_decodings(edit next_layer, spelling)
      proof one_layer_down(self, spelling, before, next_layer)
    }

    layer = next_layer
  }

  false
}

pub spec fn Finder.is_shown_by(self, text: [u8]) -> Bool {
  @is_spelled_by(text) or any spelling in @spellings() { base64.encodes(text, spelling) }
}

pub fn Finder.has_copy_in_base64(self, text: [u8]) -> Bool {
  claim result == any spelling in @spellings() { base64.encodes(text, spelling) }

  base64.texts_in(text).any(inner => @has_copy_at_any_depth(inner))
}

fn add_decodings(edit layer: Set<List<u8>>, text: [u8]) {
  claim has_added_decodings(old layer, layer, text)

  without_backslashes = escapes.unescape(text, :backslash)
  if without_backslashes.size < text.size { layer.add(without_backslashes) }
  without_percents = escapes.unescape(text, :percent)
  if without_percents.size < text.size { layer.add(without_percents) }
}

// Searches some of a view's bytes without undoing any backslash or percent escape.
pub fn Finder.find_plain(self, view: View, within: Span) -> List<Occurrence> {
  text = view.bytes[within.start..within.end]
  var found = @matcher.find_all(text)
    .map(each => (Span { start: each.start, end: each.end }, @secret_of_spelling[each.needle]))
  found += @doubles.find_all(text)
  found.map(((span, secret)) => Occurrence {
    span: view.in_file(Span { start: within.start + span.start, end: within.start + span.end }),
    secret,
  })
}

// Searches everything that the view can be decoded to. Copies under fewer layers come first.
pub fn Finder.find_escaped(self, view: View) -> List<Occurrence> {
  var copies = Set<Occurrence>()
  view.each_decoding(decoded => copies.extend(@find_plain(decoded, decoded.whole())))
  copies.keys()
}

// Returns the whole of each run that shows a secret when it's opened, with the first that's found.
pub fn Finder.find_in_base64(self, view: View) -> List<Occurrence> {
  base64.runs_in(view).filter_map(run => {
    inner = View.of_text(run.text)
    found = @find_plain(inner, inner.whole()) + @find_escaped(inner) + @find_in_base64(inner)
    found.first().map(first => Occurrence { span: run.span, secret: first.secret })
  })
}
