import ./events { Event }

fn ids_from(first: Int, count: Size) -> List<Id> {
  List.filled_by(count, index => Event([], "ann", :open("issue {first + index}")).id)
}

test "a filter matches all that was put in it" (ids: List<Id>, bits: BitsPerEvent) {
  filter = Filter.of(ids, bits)
  expect ids.all(id => filter.matches(id))
}

test "ten bits an event are mistaken about once in a hundred, in small filters too" {
  size = each(8, 100)
  strangers = ids_from(-200, 200)
  var mistakes = 0
  for batch in 0..100 {
    filter = Filter.of(ids_from(batch * size, size), 10)
    expect filter.byte_count() == size * 10 / 8
    mistakes += strangers.count(id => filter.matches(id))
  }

  expect 100 <= mistakes <= 260  // Of 20,000. In theory it's 0.82%, and a little more if small.
}

test "an empty filter matches nothing, and one with no bits matches everything" (id: Id) {
  expect not Filter.of([], 10).matches(id)
  expect Filter.of([], 0).matches(id)
}
