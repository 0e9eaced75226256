# Notes

## Open questions
- **Does an event name the newest events of its own issue, or of the whole laptop?** The spec says
  only "the events before it". Here it's the whole laptop's, so an announcement stays as short as the
  list of maintainers. The price is that a hole in one issue can hide a later event of another.
- **Who wins if one maintainer closes an issue while another reopens it?** Here it's whichever of the
  two is listed last, which is the same on every laptop.
- **Can a peer lie, or lose events?** Here it can't. "Forgotten peer state" is taken to mean what a
  laptop knows about its peers, and never its events.

## Rules that must always hold
1. I never see an event before all of its ancestors, and I see it as soon as they're all here.
2. An event that reached my laptop is never lost, changed or listed twice, whatever is repeated or
   forgotten.
3. If I'm told that a sync is complete, each of us holds what the other announced, and its entire
   ancestry.
4. A mistaken filter match costs me at most one more round trip, and never an event.
5. Laptops that hold the same events show the same issues, in whatever order the events came.
6. While the network works, nobody sends me an event that I already had, even if one of us has
   forgotten the other.
