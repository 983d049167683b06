// Lemmas for counting a troupe.
part of evening

// A list with no repeats is as long as the number of neighbors who are on it.
proof fn headcount(people: [Neighbor], is_listed: fn(Neighbor) -> Bool) {
  require people.all_distinct(who => who)
  require every who: Neighbor { people.has(who) == is_listed(who) }
  claim Neighbor.all.count(is_listed) == people.size

  listed = Neighbor.all.filter(is_listed)
  prove Neighbor.all.all_distinct(who => who)
  filter_adds_no_repeats(Neighbor.all, is_listed)
  pigeonhole(people, who => who, listed)
  pigeonhole(listed, who => who, people)
}

proof fn filter_adds_no_repeats(people: [Neighbor], is_kept: fn(Neighbor) -> Bool) {
  require people.all_distinct(who => who)
  claim people.filter(is_kept).all_distinct(who => who)
}

spec fn are_split(people: [Neighbor], waiting: [Neighbor], dancers: [Person]) -> Bool {
  every who: Neighbor {
    people.has(who) == (waiting.has(who) or dancers.has(:neighbor(who)))
  }
}
