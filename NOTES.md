# Notes

## Open questions
- SPEC.md doesn't say who the reader is. Here the reader is the host, who cooked and so missed
  things that the dishes saw.
- It doesn't say what "earlier" and "had" are measured from. Here it's the scene that was told just
  before, and not the latest moment that has been told.

## Rules that must always hold
1. The same things happened at the party, whatever order I wash the dishes in.
2. When the narrator says earlier, later, again, still, already or not yet, it's true of the evening.
3. I'm introduced to each guest exactly once, and before anything else is said of them.
4. Each dish tells its scene once, and any dish in the sink can be washed next.
5. The narrator steps back with "had" when a scene came before the last one, and only then.
6. A scene is a mystery until I've washed the dish that explains it. The narrator never gives that
   secret away first, and never explains a scene that I haven't read.
