// The lemmas behind the claims in excerpt.stet.

part of excerpt

// An excerpt gives its headers in only one way, since each follows from the ones before it.
proof fn rebuilt_alike(
  sent: Excerpt,
  a: [Header],
  b: [Header],
  first: Position,
  last: Position,
  count: Int,
) {
  require sent.are_rebuilt(a, first, last), sent.are_rebuilt(b, first, last)
  require a.size == b.size, 0 <= count <= a.size
  decreases count
  claim a[..count] == b[..count]

  if count > 0 {
    at = count - 1
    rebuilt_alike(sent, a, b, first, last, at)
  }
}

pub proof fn stands_for_one_chain(sent: Excerpt, a: [Header], b: [Header], first: Int, last: Int) {
  require sent.stands_for(a, first, last), sent.stands_for(b, first, last)
  claim a == b

  rebuilt_alike(sent, sent.stretch_in(a), sent.stretch_in(b), first, last, sent.contents.size)
}
