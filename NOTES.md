# Notes

## Open questions
- **Should background work leave some heat unspent for a call that may come later?** SPEC.md only
  ranks the two kinds of work within an interval, so it doesn't. A backup may warm the case to its
  limit, and a call that draws more than the case can shed is then throttled from its first second.
- **Is a foreground task that's short of core time "throttled"?** To be safe, it is: moving tasks for
  heat can be what left it short. So while foreground tasks overfill any core, all background work
  waits, even on a cool phone with spare time on another core.

## Rules that must always hold
1. No task runs in an interval that's predicted to cross a temperature limit.
2. A phone that starts cool never gets too hot, even from heat that reaches the case after the work
   has stopped.
3. My call is throttled only after all background work has been paused.
4. Each core's work ticks, forced idle ticks and natural idle ticks sum exactly to the elapsed time.
5. No task loses time to cooling that it could safely have had.
6. Every tick of forced idle is charged to exactly one task.
7. Heat comes only from work and from warmer air, and leaves only to the air. Rounding loses none.
