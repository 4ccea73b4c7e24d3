# Notes

## Open questions
SPEC.md is a short brief. These are the readings that its owner should confirm.

- **How does the broker learn of an overrun?** Someone absorbed in a task won't stop to report one. So a task lasts until its owner says that it's done. The cost is that someone who never says so gets each notice at the last moment that keeps their warning.
- **What if no break comes in time?** The warning wins. The notice waits as long as it can, in case the task ends early, and then interrupts.
- **Does a change rewrite a person's plan?** No. A change names a period, and the notice says which parts of the plan fall inside it. Only its owner edits a plan.

## Rules that must always hold
1. I get the warning that I asked for, if I'm connected and the change was published in time.
2. A notice never interrupts my task, even one that overruns, while it could wait and still give me my warning.
3. An emergency message reaches me at once, whatever I'm doing.
4. A notice tells me truly which parts of my plan change and which stay the same, and leaves none out.
5. As a supervisor, I'm told of everyone who got short notice of my change.
6. A dropped connection or a restart never loses a notice that's meant for me.
7. Nobody else can read or edit my plan, and only a supervisor can publish.
