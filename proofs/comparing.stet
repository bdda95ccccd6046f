// Lemmas about comparing two auditors. Each can still show all that it ever did, and once they've
// agreed, both keep to one history.

part of proved

// Whether some chain that the auditor passes ends with this header.
spec fn can_show(holder: Auditor, end: Header, seen: [Header]) -> Bool {
  any chain: AnyChain { leads_to(chain.headers, holder, end, seen) }
}

spec fn leads_to(chain: [Header], holder: Auditor, end: Header, seen: [Header]) -> Bool {
  is_valid(chain, end.position, holder.latest.hash)
    and is_among(chain, seen)
    and chain[chain.size - 1] == end
}

// Whether `now` can still show all that `was` could.
spec fn keeps_showing(now: Auditor, was: Auditor, seen: [Header]) -> Bool {
  every end in seen {
    if can_show(was, end, seen) { can_show(now, end, seen) }
  }
}

// Whatever an auditor could show before it moved on, it can show by way of the new chain.
proof fn growth_keeps_showing(was: Auditor, growth: [Header], now: Auditor, seen: [Header]) {
  require never_collide(seen, seen), is_among(was.history.headers, seen), is_among(growth, seen)
  require was.accepts(growth, now.latest.hash)
  claim keeps_showing(now, was, seen)

  prove every end in seen {
    every chain: AnyChain {
      if leads_to(chain.headers, was, end, seen) { can_show(now, end, seen) }
    }
  } by {
    if leads_to(chain.headers, was, end, seen) {
      growth_extends(was, growth, now.latest.hash, chain.headers, end.position, seen)
    }
  }
}

proof fn growth_extends(
  was: Auditor,
  growth: [Header],
  new_hash: Hash,
  chain: [Header],
  position: Int,
  seen: [Header],
) {
  spec history = was.history.headers

  require never_collide(seen, seen), is_among(history, seen), is_among(growth, seen)
  require was.accepts(growth, new_hash)
  require is_valid(chain, position, was.latest.hash), is_among(chain, seen)

  claim growth[growth.size - 1] == chain[0]
  claim is_valid(joined(growth, chain), position, new_hash)

  hash_fixes_header(chain[0], history[0], was.latest.hash)
  hash_fixes_header(growth[growth.size - 1], history[0], was.latest.hash)
  prove never_collide(history, chain)
  prove every k, kept in history { joined(growth, history)[growth.size - 1 + k] == kept }
  prove every i in 0..growth.size - 1 {
    every jump in growth[i].links {
      every at in 0..chain.size {
        every link in chain[at].links {
          if link.position == jump.position { link.hash == jump.hash }
        }
      }
    }
  } by {
    if link.position == jump.position {
      descends(growth, i, growth.size - 1)
      listed_is_a_link(growth[i], jump)
      prove joined(growth, history)[i] == growth[i]
      jump_agrees(history, chain, growth[i].position, jump, at, link, 0)
    }
  }
}

// A link that jumps over a history's first header lands on the history. A chain from that header
// can't link to the same entry without visiting the header of the history that does.
proof fn jump_agrees(
  history: [Header],
  chain: [Header],
  top: Position,
  jump: Link,
  at: Int,
  link: Link,
  k: Int,
) {
  require is_chain(history), takes_longest_links(history)
  require history[history.size - 1].position == 0
  require is_chain(chain), chain[0] == history[0], never_collide(history, chain)
  require is_link(top, jump.position)
  require every kept in history {
    every own in kept.links {
      if own.position == jump.position { own.hash == jump.hash }
    }
  }

  require 0 <= at < chain.size, chain[at].links.has(link), link.position == jump.position
  require 0 <= k < history.size, chain[at].position <= history[k].position < top
  decreases history.size - k
  claim link.hash == jump.hash

  listed_is_a_link(chain[at], link)
  hop_is_a_link(history[k], history[k + 1])
  links_never_cross(top, jump.position, history[k].position, history[k + 1].position)
  if history[k + 1].position == jump.position {
    descends(chain, at, chain.size - 1)
    visits_history(history, chain, 0, 0, k)
  } else {
    if history[k + 1].position < chain[at].position < history[k].position {
      links_never_cross(
        history[k].position,
        history[k + 1].position,
        chain[at].position,
        link.position,
      )
    }

    jump_agrees(history, chain, top, jump, at, link, k + 1)
  }
}

// An auditor that agrees with one behind it is just as if it had moved on from there.
proof fn agreement_follows(
  ahead: Auditor,
  behind: Auditor,
  fresh: [Header],
  hash: Hash,
  seen: [Header],
) {
  spec history = ahead.history.headers

  require never_collide(seen, seen), is_among(fresh, seen)
  require is_among(history, seen), is_among(behind.history.headers, seen)
  require ahead.accepts_stored(behind.history.headers, 0, fresh, hash)

  claim follows(ahead, behind, seen)

  whole = joined(fresh, behind.history.headers)
  hash_fixes_header(fresh[fresh.size - 1], behind.history.headers[0], hash)

  // The two chains make one from the later auditor's entry to entry 0, so it has all of its
  // history.
  hash_fixes_header(fresh[0], history[0], ahead.latest.hash)
  descends(fresh, 0, fresh.size - 1)
  prove is_among(whole, seen)
  prove every k in 0..history.size { whole.has(history[k]) } by {
    visits_history(history, whole, 0, 0, k)
  }

  growth_follows(behind, fresh, ahead, seen)
}

// Two auditors that have kept to one history show the same entries, as far as it goes.
proof fn followers_show_alike(
  was: Auditor,
  one: Auditor,
  other: Auditor,
  a: Header,
  b: Header,
  seen: [Header],
) {
  require never_collide(seen, seen), is_among(was.history.headers, seen)
  require follows(one, was, seen), follows(other, was, seen)
  require can_show(one, a, seen), can_show(other, b, seen)
  require a.position == b.position <= was.latest.position
  claim a == b

  prove every x: AnyChain {
    every y: AnyChain {
      if leads_to(x.headers, one, a, seen) and leads_to(y.headers, other, b, seen) { a == b }
    }
  } by {
    if leads_to(x.headers, one, a, seen) and leads_to(y.headers, other, b, seen) {
      hash_fixes_header(x.headers[0], one.history.headers[0], one.latest.hash)
      hash_fixes_header(y.headers[0], other.history.headers[0], other.latest.hash)
      prove touches(x.headers, one.history.headers) and touches(y.headers, other.history.headers)
      history_fixes_each_entry(was, x.headers, y.headers, seen)
    }
  }
}
