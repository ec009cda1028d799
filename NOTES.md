# Notes

## Rules that must always hold
README.md, src/safety.stet and the scripts in test/ cite these by number. "No failure" counts as one
of the failures.

1. Any two failures that the old selection could tell apart can still be told apart. So a failed
   link that it would have noticed is still noticed.
2. No station is given more probes than its allowance. A turned probe counts against its new sender,
   and a follow-up counts along with every probe on the sheet. `--excuse` is refused if a receiver
   would go over.
3. When one link fails, the table's row for the probes that fail names that link. Links are in one
   row, marked ambiguous, exactly when they share the same chosen probes. On the plan's own sheet,
   fully answered, a diagnosis's `table:` agrees with that table.
4. Every probe follows real links from one station to another.
5. No probe is wasted: without any one of them, two failures would look alike that now don't.
6. The new selection never has more probes than the old one unless it tells more failures apart.
7. Failures are left ambiguous only if no station that can afford another probe has a path that
   splits them. A station can afford another if, with some or none of the plan's probes turned
   round, it could send one more and leave every station within its allowance. A probe is turned
   round when its receiver sends it instead, over the same links in reverse order.
8. No station could add a row to the table by exchanging one of its probes for another of its paths,
   unless that would break rule 1.
9. No two links, and no two places, in an accepted network have the same name. Two names are the
   same if they're equal once the characters that Unicode calls default ignorable are dropped and
   the rest is put in normal form C.
10. However many links have failed, and even if one probe was lost by chance, a link that's called
    down really is down. A failed link is never counted as up. This assumes that no link fails or
    recovers between the sheet's probes, and that each line was sent separately.
11. An excused station sends no probe and no follow-up. Only its own probes are turned round, and
    the report's table and both costs are exactly as they are without `--excuse`.
12. No sheet that the command line names is silently ignored.
13. A message about a wrong sheet names only the first wrong line.

## Other rules

### Networks
- A link may have the same name as a place. No name may have a control character, even one that rule
  9 would drop, whether it's in the network's file or on a sheet.
- Two links may join the same places, but a link can't join a place to itself, under any spellings.
- A field that the network's file doesn't define is refused.

### Plans
- The old module passes over a path that would tell nothing new apart, or whose sender has spent its
  allowance. If it didn't keep to the allowances, rules 1 and 2 could contradict each other.
- Of two selections that keep rule 1, the one with more rows in its table wins, then the one with
  fewer probes, and then the one with fewer hops. So where the old selection spent its allowances
  badly, the new one may cost more, within rule 6.
- Probes are turned round and then exchanged only in the winner, and only if that adds rows. Rows
  come before watched links, so an exchange may give up a link or a pair that the old selection
  didn't have.
- Exchanging costs planning no noticeable time where allowances are ample.
- Probes are numbered by sender and then by receiver, in the order of the file's stations, before an
  excused station's are turned round.
- A name is printed as it's written where its station or link is declared. If it has a comma, a
  colon, a double quote or any kind of space, such as a no-break one, it's in quotes, as in JSON.

### Sheets and diagnoses
- A sheet's line has exactly its four fields, in any order. It's blank if it has only spaces, of any
  kind.
- The network is checked first, and then the name after `--excuse`, before the sheet is read or the
  old module is asked. So an invalid network exits with 1 even if the sheet can't be read.
- If the old module fails when a diagnosis needs its paths, none of the diagnosis is printed.

### Excusing a station
- Only rule 9 applies to the name after `--excuse`, so it may have a control character that rule 9
  drops.
- If several receivers can't afford an excused station's probes, the refusal names the first in the
  file. A diagnosis makes no plan, so it's never refused for that.
