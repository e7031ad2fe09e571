# Notes

## Open questions about the spec
- **What is the provider's API?** The spec gives none, so README.md sets one out. Only
  src/provider.stet knows it.
- **Does each match have its own sequence?** We take it that the whole feed has one, which starts
  at 1. So a gap holds up every match, for as long as the provider can't fill it.
- **Can a retraction be retracted?** We take it that it can't: the first event stays retracted, and
  the provider sends it again under a new number if it was right after all.
- **Is a goal also a shot?** We count only shot events, so a provider that means both sends both.
- **Who started the match?** None of the spec's events says. We take it that a player started
  unless a substitution brought them on.
- **Who may read the statistics?** The spec has no sign-in, so anyone who can reach the server may.

## Rules that must always hold
1. Every statistic is what a fresh count of the match's unretracted events gives.
2. An event that arrives again changes nothing.
3. Nothing past a gap is counted until the gap is filled.
4. A gap is asked for until it's filled, even across a crash or an outage.
5. Nobody has played for longer than the match has run, or past their substitution off.
6. An open dashboard ends up showing the current numbers.
