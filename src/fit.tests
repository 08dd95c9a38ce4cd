// Reads a story such as "42:too_small +43", in which a 42 was ordered and came back, and a 43 was
// sent as a replacement and kept.
fn pairs_in(story: Str) -> List<Tried> {
  story.words().map(word => {
    (size, reason) = word.trim_prefix("+").cut(':')
    Tried {
      position: 2 * (size.trim_suffix(".5").to_int() else panic("a size is a number"))
        + size.count(".5"),
      was_ordered: not word.starts_with("+"),
      reason: reason.map(name => Reason.from_name(name) else panic("that's a reason")),
    }
  })
}

fn vote_in(story: Str) -> Vote? { vote_of(pairs_in(story)) }

// Orders of neighboring sizes. It's the size that was kept that counts, and not the reason given.
test vote_in {
  "41:too_small 42"               => :runs_small
  "42 41:changed_mind"            => :runs_small
  "41:too_large 42"               => :runs_small
  "41 42:too_large"               => :runs_large
  "41 41 42:other"                => :runs_large
  "41:too_small 42 43:too_large"  => :true_to_size
  "41:other 42:other 43"          => :runs_small
  "41:other 42 43:other 44:other" => :runs_large
}

// Half sizes.
test vote_in {
  "41:other 41.5"                   => :runs_small
  "41.5 42.5:other"                 => :runs_large
  "41:other 42.5"                   => none
  "41:other 41.5 42:other"          => :true_to_size
  "41:other 41.5 42.5:other"        => :runs_large
  "41:other 41.5:other 42 43:other" => :true_to_size
  "41:too_small 42:too_large +41.5" => :true_to_size
}

// Exchanges.
test vote_in {
  "42:too_small +43"               => :runs_small
  "42:too_large +40"               => :runs_large
  "42:too_small +44:too_large +43" => :runs_small
  "42:too_small +43:too_large +42" => :true_to_size
  "42:too_small +43:damaged +43"   => :runs_small
  "41:too_small 42:too_small +43"  => :runs_small
}

// Purchases that say nothing about fit.
test vote_in {
  ""                            => none
  "42"                          => none
  "42:too_small"                => none
  "42 42:too_small"             => none
  "41 42"                       => none
  "41:too_small 42 43"          => none
  "41:too_small 42:too_small"   => none
  "40:too_small 42"             => none
  "41:damaged 42"               => none
  "42:wrong_item +43"           => none
  "42:changed_mind +42"         => none
  "42:too_small +43:too_small"  => none
  "41:damaged 42 +43:too_large" => none
}

fn halves_in(story: Str) -> Int? { distance_of(pairs_in(story), try vote_in(story)) }

// It's measured from a size that was ordered, whatever was tried on the way or why it came back.
test halves_in {
  "41:other 42"                     => 2
  "41:other 41.5:other 42"          => 1
  "41:other 41.5:damaged 42"        => 1
  "41 41.5:other 42:other"          => 1
  "42:other +41:other +40.5"        => 3
  "41:other 42:other 42.5 43:other" => 1
  "41:other 42:other 43 43.5:other" => 2
  "41:other 42 43:other"            => none
}

fn is_kept_in(story: Str) -> Bool { is_kept_as_ordered(pairs_in(story)) }

test is_kept_in {
  "42"                         => true
  "42 42"                      => true
  "42 42:too_small"            => true
  "42:damaged +42"             => true
  "42:damaged +43:damaged +42" => true
  ""                           => false
  "42:too_small"               => false
  "41 42"                      => false
  "41:damaged 42"              => false
  "42:damaged +43"             => false
  "42 42:too_small +43"        => false
}

fn misfit_in(story: Str) -> Misfit? { misfit_of(pairs_in(story)) }

test misfit_in {
  "42:too_small"               => :too_small
  "40:too_large 44:too_large"  => :too_large
  "42:too_small +43:too_small" => :too_small
  ""                           => none
  "42:other"                   => none
  "42:too_small 42"            => none
  "42:too_small +43:too_large" => none
  "42:damaged +42:too_large"   => none
}
