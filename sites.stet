// For proofs: the offsets in the base at which tokens can be put in or taken out.

import ./format { Layout, Place, Tokens }

// A tree's tokens, and where they start.
internal spec data Sites {
  tokens: Tokens = Tokens {},
  start: Place = Place { at: 0, depth: 0, phase: :before_root },
}

internal spec fn sites_of(bytes: [u8], layout: Layout) -> Sites {
  require layout.structure.end() <= bytes.size, layout.names.end() <= bytes.size

  Sites { tokens: format.tokens_of(bytes, layout), start: format.first_place(layout) }
}

internal spec fn shift_of(layout: Layout) -> Int {
  format.header_size + layout.reservations.size - layout.structure.start
}

// It's none unless the offset is between two tokens.
internal spec fn Sites.place_at(self, at: Int) -> Place? { seek(@tokens, @start, at) }

internal spec fn seek(tokens: Tokens, place: Place, at: Int) -> Place? {
  claim if result is some(found) { found.at == at and place.at <= at }
  claim if result is some(found) { tokens.finish_from(found) == tokens.finish_from(place) }
  decreases max(at - place.at, 0)

  if place.at >= at {
    return if place.at == at { place } else { none }
  }

  seek(tokens, try tokens.step(place), at)
}

internal spec fn Sites.is_between_tokens(self, at: Int) -> Bool {
  opaque

  @place_at(at) is some(place)
    and @tokens.finish_from(place)
    and place.depth >= if place.phase is :properties { 1 } else { 0 }
}

// A node ends here, so more children can go in.
internal spec fn Sites.takes_nodes(self, at: Int) -> Bool {
  opaque

  @place_at(at) is some(place)
    and place.depth > 0
    and format.has_word(@tokens.bytes, at, format.end_node_tag)
}

// A property can go here, in place of this many bytes.
internal spec fn Sites.takes_property(self, at: Int, removed: Int) -> Bool {
  opaque

  claim if result { @is_between_tokens(at) }

  @is_between_tokens(at)
    and @place_at(at) is some(place)
    and place.depth > 0
    and place.phase is :properties
    and @place_at(at + removed) == place.shifted(removed)
}

// What reading a token shows about the offsets around it.
internal proof fn around_token(sites: Sites, at: Size) {
  require sites.tokens.bytes.size <= 1 << 33, sites.is_between_tokens(at)
  claim if format.token_at(sites.tokens.bytes, at) is some(token) {
    match token.kind {
      :begin_node => sites.takes_property(token.next, 0)
      :end_node => sites.takes_nodes(token.at) and sites.is_between_tokens(token.next)
      :property => sites.takes_property(token.at, token.next - token.at)
        and sites.takes_property(token.next, 0)
      :finish => true
    }
  }

  start = format.past_nothings(sites.tokens.bytes, at)
  passes_nothings(sites, at)
  if sites.place_at(start) is some(place) {
    unfold sites.tokens.step(place)
    seeks_next(sites.tokens, sites.start, place)
  }
}

proof fn passes_nothings(sites: Sites, at: Int) {
  require sites.is_between_tokens(at)
  claim sites.is_between_tokens(format.past_nothings(sites.tokens.bytes, at))
  decreases max(sites.tokens.bytes.size - at, 0)

  if format.has_word(sites.tokens.bytes, at, format.nothing_tag)
      and sites.place_at(at) is some(place) {
    seeks_next(sites.tokens, sites.start, place)
    passes_nothings(sites, at + 4)
  }
}

proof fn seeks_next(tokens: Tokens, start: Place, place: Place) {
  require seek(tokens, start, place.at) == place
  claim if tokens.step(place) is some(next) { seek(tokens, start, next.at) == next }
}

internal proof fn seeks_through(tokens: Tokens, start: Place, place: Place, at: Int) {
  require seek(tokens, start, place.at) == place, place.at <= at
  claim seek(tokens, start, at) == seek(tokens, place, at)
  decreases max(at - start.at, 0)

  if start.at < place.at and tokens.step(start) is some(next) {
    seeks_through(tokens, next, place, at)
  }
}
