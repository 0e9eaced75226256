// A set of events that includes every ancestor of each of them.
part proofs/graph

import ./events { Event, Id }

pub type Graph {
  // In the order in which they were added, so parents come before their children.
  pub readonly events: Map<Id, Event> = Map(),
  // The newest events: those that no event here names as a parent.
  pub readonly heads: List<Id> = [],
}
  claim every id, event in @events { event.id == id }
  claim every _, event in @events { event.parents.all(parent => @events.has(parent)) }
  // Parents come first, so no event is its own ancestor.
  claim every at in 0..@events.size {
    every parent in @events.value_at(at).parents { @place(parent) < at }
  }
  claim every head in @heads { @events.has(head) }
  claim every at in 0..@events.size { @heads.has(@events.key_at(at)) or has_child(@events, at) }
  claim every _, event in @events {
    every head in @heads { not event.parents.has(head) }
  }

spec fn has_child(events: Map<Id, Event>, at: Int) -> Bool {
  at >= 0
    and any later in at + 1..events.size { events.value_at(later).parents.has(events.key_at(at)) }
}

// How many events were added before this one, or -1 if it isn't here.
pub spec fn Graph.place(self, id: Id) -> Int { @events.position(id) else -1 }

// Whether the event is here, and is one of `heads` or an ancestor of one.
pub spec fn Graph.leads_to(self, id: Id, heads: [Id]) -> Bool {
  decreases @events.size - @place(id)

  @has(id)
    and (heads.has(id) or any later in @place(id) + 1..@events.size {
      @events.value_at(later).parents.has(id) and @leads_to(@events.key_at(later), heads)
    })
}

// Whether it has the events of `earlier` in the same places, and any others after them.
pub spec fn Graph.keeps_order(self, earlier: Graph) -> Bool {
  earlier.events.size <= @events.size
    and every at in 0..earlier.events.size { @events.key_at(at) == earlier.events.key_at(at) }
}

pub fn Graph.new() -> Graph { Graph {} }

pub fn Graph.has(self, id: Id) -> Bool { @events.has(id) }

pub fn Graph.has_all(self, ids: [Id]) -> Bool { ids.all(id => @events.has(id)) }

pub fn Graph.add(edit self, take event: Event) {
  proved require not @has(event.id) and @has_all(event.parents)
  claim @events.get(old event.id) == old event
  claim every other: Id {
    other == old event.id or @events.get(other) == (old @events).get(other)
  }

  claim @keeps_order(old self)

  @heads.retain(head => not event.parents.has(head))
  @heads.push(event.id)
  @events.put(event.id, event)
}

// The events that were added after the first `count`.
pub fn Graph.added_after(self, count: Size) -> List<Id> {
  claim every id: Id { result.has(id) == (@place(id) >= count) }

  var ids = List<Id>()
  for at in count..@events.size { ids.push(@events.key_at(at)) }

  ids
}

// Returns `heads` and their ancestors, without `known` and theirs, parents first. It walks back
// only as far as the oldest event that it returns. `known` may name events that aren't here.
pub fn Graph.events_since(self, known: [Id], heads: [Id]) -> List<Id> {
  require @has_all(heads)
  claim every id: Id {
    result.has(id) == (@leads_to(id, heads) and not @leads_to(id, known))
  }

  claim every j in 0..result.size {
    every i in 0..j { @place(result[i]) < @place(result[j]) }
  }

  var excluded = Set.of(known), found = List<Id>()
  var to_visit = Set.of(heads).difference(excluded)
  for at in reverse 0..@events.size {
    invariant every id: Id { excluded.has(id) == @is_named(id, known, at) }
    invariant every id: Id {
      to_visit.has(id)
        == (0 <= @place(id) < at and @is_named(id, heads, at) and not excluded.has(id))
    }

    invariant every id: Id {
      found.has(id) == (@place(id) >= at and @leads_to(id, heads) and not @leads_to(id, known))
    }

    invariant every j in 0..found.size {
      every i in 0..j { @place(found[i]) > @place(found[j]) }
    }

    if to_visit.is_empty() {
      proof nothing_is_left(self, known, heads, at + 1, 0)
      break
    }

    event = @events.value_at(at)
    proof one_event_back(self, known, at)
    proof one_event_back(self, heads, at)
    prove event.id == @events.key_at(at) and @place(event.id) == at
    prove every id: Id { (@place(id) == at) == (id == event.id) }
    prove every id: Id {
      if event.parents.has(id) { 0 <= @place(id) < at }
    }

    prove excluded.has(event.id) == @leads_to(event.id, known)
    prove to_visit.has(event.id) == (@leads_to(event.id, heads) and not @leads_to(event.id, known))
    spec before = to_visit
    if excluded.has(event.id) {
      excluded.extend(event.parents)
      for done, parent in event.parents {
        invariant every id: Id {
          to_visit.has(id) == (before.has(id) and not event.parents[..done].has(id))
        }

        to_visit.swap_remove(parent)
      }
    } else if to_visit.swap_remove(event.id) {
      found.push(event.id)
      to_visit.extend(event.parents.filter(parent => not excluded.has(parent)))
      prove every id: Id {
        to_visit.has(id)
          == ((before.has(id) and id != event.id)
            or (event.parents.has(id) and not excluded.has(id)))
      }
    }
  }

  found.reversed()
}

// Whether each id after the first is a parent of the one before it.
pub spec fn Graph.is_lineage(self, ids: [Id]) -> Bool {
  every at in 1..ids.size {
    if @events.get(ids[at - 1]) is some(child) { child.parents.has(ids[at]) }
  }
}

// Whether the two mean the same event by each id that they share. Only a hash collision could make
// this false.
pub spec fn Graph.agrees_with(self, other: Graph) -> Bool {
  every id, event in other.events { not @has(id) or @events.get(id) == event }
}
