# Notes

## Open questions
None.

## Rules that must always hold
1. Any two links that the old selection could tell apart can still be told apart.
2. A failed link that the old selection would have noticed is still noticed.
3. No station is given more probes than its allowance. A turned probe counts against its new sender.
4. When one link fails, the table's row for the probes that fail names that link. Links are in one
   row, marked ambiguous, exactly when they share the same chosen probes.
5. Every probe follows real links from one station to another.
6. No probe is wasted: without any one of them, two failures would look alike that now don't.
7. The new selection never has more probes than the old one unless it tells more failures apart.
8. Links are left ambiguous, with each other or with "no failure", only if no station that can
   afford another probe has a path that splits them. A station can afford another if, with some or
   none of the plan's probes turned round, it could send one more and leave every station within
   its allowance. A probe is turned round when its receiver sends it instead, over the same links in
   reverse order.
9. No two links, and no two places, in an accepted network have the same name. Two names are the
   same if they're equal once the characters that Unicode calls default ignorable are dropped and
   the rest is put in normal form C.
10. However many links have failed, and even if one probe was lost by chance, a link that's called
    down really is down. A failed link is never counted as up. This assumes that no link fails or
    recovers between the sheet's probes, and that each line was sent separately.
11. No follow-up takes its sender beyond its allowance, counting every probe on the sheet.
12. On the plan's own sheet, fully answered, `table:` agrees with the report's table.
13. An excused station sends no probe and no follow-up.
14. With a station excused, the report's table and both costs are exactly as they are without.
15. No sheet that the command line names is silently ignored.
16. A message about a wrong sheet names only the first wrong line.
17. `--excuse` turns only that station's probes round, and is refused if a receiver would then go
    over its allowance.
18. No station could add a row to the table by exchanging one of its probes for another of its
    paths, unless that would confuse two failures that the old selection told apart. "No failure"
    counts as one.

## Other rules
- The old module stays as it is, since it's what the lab compares against. That includes walking
  into routers that lead to no other station.
- The old module keeps to the allowances, or rules 1 and 3 could contradict each other. It also
  passes over a path that would tell nothing new apart.
- Only the station that sends a probe pays for it. A station with an allowance of 0 can still answer
  probes and forward them.
- The possible paths are all those from one station to another that visit no place twice, up to the
  file's `max_hops`. So the lab has to be able to pin a probe to a route.
- "Both costs" are those of the old selection and of the new one, each as a number of probes and a
  number of hops.
- Fewer ambiguous links matter more than fewer probes. Where the old selection spent its allowances
  badly, the new one may cost more, within rule 7.
- Stations and routers share one set of names, and links have another. A name can't have control
  characters, even ones that rule 9 would drop.
- A link's `from` and `to` find their places by rule 9, so two spellings of one place are the same
  end. The report prints each name as it's written where its station or link is declared.
- Two links may join the same places, but a link can't join a place to itself.
- A field that the network's file doesn't define is refused.
- Of two safe selections, the one with more rows in its table wins, then the one with fewer probes,
  and then the one with fewer hops. Probes are turned round only in the winner, and only if that
  adds rows, so turning never costs a table a row.
- Probes are exchanged last, and only if the table ends up with more rows. Rows come before watched
  links, so an exchange may give up a link or a pair that the old selection didn't have.
- Exchanging costs planning no noticeable time where allowances are ample. Where they're tight, a
  mesh of 1,000 links still takes seconds.
- The same file always gives the same report. Probes are numbered by sender and then by receiver, in
  the order of the file's stations, before an excused station's are turned round.
- A name with a comma, a colon, a double quote or any kind of space, such as a no-break one, is
  printed in quotes, as in JSON.
- A sheet's line has exactly its four fields, in any order. Its names keep the rules for names in
  the network's file, so one with a control character is refused.
- A line of a sheet is blank if it has only spaces, of any kind.
- A probe that's on the sheet twice counts as two, so two failures of one path can call a link down.
- The network is checked before the sheet is read, so if both are wrong, the exit code is 1.
- A diagnosis asks the old module for its paths only if a suspect is waiting for a follow-up. If the
  module then fails, the command exits with 4 and prints nothing.
- Apart from reading its sheet, a diagnosis should take about as long as planning that network, or
  less.
- The name after `--excuse` is checked after the network, and before the sheet is read or the old
  module is asked. Only rule 9 applies to it, so it may have a control character that rule 9 drops.
- If several receivers can't afford an excused station's probes, the refusal names the first in the
  file. A diagnosis makes no plan, so it's never refused for that.
- An excused station's pending probe on a sheet still holds back a follow-up for the links that it
  crosses.
