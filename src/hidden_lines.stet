// Finds code and link definitions below a line that has only template tags or hidden comments.
part of blocks

const before_text = ascii_set(" \t>")

fn starts_code_or_definition(line: Line) -> Bool {
  inner = line.innermost()
  if inner.is_indented_as_code() { return not inner.rest().is_empty() }
  syntax.after_label(inner.rest(), 0) is some(end) and inner.rest().get(end) == ':'
}

// Says whether the line at `start` is in one of the last paragraph's code spans or HTML comments.
fn Reader.is_in_span(edit self, start: Int) -> Bool {
  if start < @span_end { return true }
  closer = formulas.open_span(@unquoted[max(@followed, @span_end)..start]) else return false
  @span_end = @closer_below(start, closer) else return false
  true
}

// Notices a line that has only hidden pairs. It's in `depth` containers.
fn Reader.track_hidden(edit self, line: Line, depth: Int) {
  var rest = line.rest(), began_in: List<Container>? = none
  if @open_hidden is some((closer, _)) and rest.cut_bytes(closer).1 is some(after) {
    rest = after
    began_in = @open_hidden.take()?.1
  } else if rest.is_empty() or line.is_indented_as_code() {
    return
  }

  contents = pairs.contents(rest)
  if contents is :other { return }
  containers = began_in else copy @containers[..depth]
  if contents is :hidden_until(closer) {
    @open_hidden = (closer, containers)
  } else {
    @hidden_in = containers
  }
}

// Like an HTML comment, a line of hidden pairs ends its paragraph and the containers that it isn't
// in. But it only does so above code or a definition, since a sentence goes on after it.
fn Reader.end_at_hidden(edit self, line: Line) {
  if @hidden_in is none or line.rest().trim_start_chars(before_text).is_empty() { return }
  containers = @hidden_in.take() else return
  var inside = line
  _ = inside.enter(containers)
  if not starts_code_or_definition(inside) or @open is not :nothing | :paragraph | :rows { return }
  if @open is :paragraph {
    if @is_in_span(line.at) { return }
    @follow_formula(inside)
    if line.at < @formula_end { return }
  }

  @containers = containers
  @open = :nothing
}
