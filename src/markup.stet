// Splits a page into tokens as a browser does. That depends on which elements are open, and the
// library's tokenizer only guesses at those. So it's started afresh wherever it might guess.
import html { Token, Tokenizer }
import html/scan
import ./open_elements { OpenElements }

// A browser that runs scripts skips to a noscript's end tag, and any other shows what's in it. So
// its contents are read as a page of their own, and this waits for them to end.
data Outside { rest: Str, open: OpenElements }

pub type Markup {
  source: Str,  // what `tokens` was started on
  tokens: Tokenizer,
  open: OpenElements = OpenElements(),
  outside: Outside? = none,
  is_tracked: Bool,  // Keeping `open` takes time, and only matters for a few elements.
}

pub fn Markup.new(source: Str) -> Markup {
  lower = source.lower_ascii()
  is_tracked = ["<svg", "<math", "<template"].any(start => lower.contains(start))
  Markup { source, tokens: html.tokenizer(source), is_tracked }
}

pub fn Markup.is_in_template(self) -> Bool {
  @open.has("template") or @outside?.open.has("template") == true
}

// Goes on from this offset in the source, as if a page began there.
fn Markup.restart(edit self, from: Int, to: Int) {
  @source = @source[from..to]
  @tokens = html.tokenizer(@source)
}

fn Markup.enter_noscript(edit self) {
  end = scan.raw_text_end(@source, @tokens.position, "noscript")
  @outside = Outside { rest: @source[end..], open: replace(edit @open, OpenElements()) }
  @restart(@tokens.position, end)
}

fn Markup.read_cdata(edit self) -> Text? {
  (text, after) = (try @source[@tokens.position..].strip_prefix("<![CDATA[")).cut_text("]]>")
  read = "{text}"
  @restart(@source.size - (after?.size else 0), @source.size)
  read
}

pub fn Markup.next(edit self) -> Token? {
  if @open.is_foreign() and @read_cdata() is some(text) { return :text(text) }
  var token = @tokens.next() else {
    Outside { rest, open } = try @outside.take()
    self = Markup { source: rest, tokens: html.tokenizer(rest), open, is_tracked: @is_tracked }
    return @next()
  }

  match edit token {
    :start(tag) => {
      tag.foreign = @is_tracked and @open.start(tag)
      if tag.foreign or tag.name is "svg" | "math" {
        @restart(@tokens.position, @source.size)
      } else if tag.name == "noscript" and @outside is none {
        @enter_noscript()
      }
    }
    :end(name) => if @is_tracked { @open.end(name) }
    :text(_) | :comment(_) => {}
  }

  token
}
