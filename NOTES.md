# Notes

## Open questions
SPEC.md is silent on these. Each has the answer that the program uses today.

- **Which station pays for a probe?** Only the one that sends it. A station with an allowance of 0
  can still answer probes and forward them.
- **Did the old module keep to the allowances?** Yes. If it hadn't, rules 1 and 3 below could
  contradict each other. It also passes over a path that would tell nothing new apart.
- **Which paths are possible?** Every path from one station to another that visits no place twice,
  up to the `max_hops` that the network's file gives. So the lab has to be able to pin a probe to a
  route.
- **What are "both costs"?** Those of the old selection and of the new one, each as a number of
  probes and a number of hops.
- **Fewer probes, or fewer ambiguous links?** Fewer ambiguous links. Where the old selection spent
  its allowances badly, the new one may cost more, but only if it tells more failures apart.

## Rules that must always hold
1. Any two links that the old selection could tell apart can still be told apart.
2. A failed link that the old selection would have noticed is still noticed.
3. No station is given more probes than its allowance.
4. When one link fails, the table's row for the probes that fail names that link. Links are in one
   row, marked ambiguous, exactly when they share the same chosen probes.
5. Every probe follows real links from one station to another.
6. No probe is wasted: without any one of them, two failures would look alike that now don't.
7. The new selection never has more probes than the old one unless it tells more failures apart.
8. Links are left ambiguous only if no station with allowance to spare has a path that splits them.

## Other rules
- Stations and routers share one set of names, and links have another. A name can't be repeated in
  its set, be blank or have control characters. Names are compared exactly as they're written.
- Two links may join the same places, but a link can't join a place to itself.
- A field that the network's file doesn't define is refused.
- Of two safe selections, the one with more rows in its table wins, then the one with fewer probes,
  and then the one with fewer hops.
- The same file always gives the same report. Probes are numbered by sender and then by receiver, in
  the order of the file's stations.
- A name with a comma, a colon, a double quote or any kind of space, such as a no-break one, is
  printed in quotes, as in JSON.
