# Reviews

## 2027-01-07, at e8f4352
I found two bugs, and no wrong plan, table, diagnosis or follow-up.

**What I tried.** 1,000 drawn networks against a model written afresh from the tickets: both costs,
`--excuse` and its refusals, and 1,424 diagnoses with their follow-ups, appended round after round.
Odd names, command lines and JSON. Sheets that were empty, cut short, doubled, piped from `--sheet`
or saved as on Windows. Full and closed streams, a link to the program, and Python short of memory.
Rings, stars, trees, grids, meshes and chains of up to 10,000 links, for time.

### Bug 1: a diagnosis takes minutes, and several times as long as planning
In a chain of 500 links, each station probes the last one, and the last link is down:

```python
import json
n = 500
links = [{"name": f"l{i}", "from": f"s{i}", "to": f"s{i+1}"} for i in range(n)]
stations = [{"name": f"s{i}", "allowance": 2} for i in range(n + 1)]
json.dump({"max_hops": n, "stations": stations, "links": links}, open("chain.json", "w"))
with open("night.jsonl", "w") as sheet:
    for i in range(n):
        line = {"sender": f"s{i}", "receiver": f"s{n}", "result": "failed"}
        print(json.dumps(line | {"links": [link["name"] for link in links[i:]]}), file=sheet)
```

    time tmp/main chain.json
    time tmp/main --results night.jsonl chain.json

**Right:** "A diagnosis should take no longer than planning that network" (NOTES.md), and a sheet
may hold any possible probes. For a long chain, README.md allows only "a little longer".

**Seen:** the diagnosis took about four times as long as the plan, in each of two runs. The plan's
own sheet for that network, with every probe failed, takes 6 s.

| `n` | Allowance | Plan | Diagnosis |
|-|-|-|-|
| 100 | 2 | 0.16 s | 0.26 s |
| 300 | 2 | 10 s | 24 s |
| 500 | 2 | 46 s | 189 s |
| 300 | 0 | 1.7 s | 17 s, though nobody can send a follow-up |

### Bug 2: a sheet with an extra or misspelled field is also blamed on line 1
    tmp/main --sheet examples/chile.json | sed '3s/}$/,"note":"x"}/' |
      tmp/main --results - examples/chile.json

**Right:** a message that names line 3 alone. Line 1 is right, and "only the first wrong line is
named" (NOTES.md).

**Seen:** `probes: invalid sheet: line 3: line 1: the name at column 117 isn't allowed here`. With
`reslt` for `result`, it's `line 3: line 1: reslt isn't allowed here. Did you mean result?`. The exit
code is 1, as it should be.

### For the owner to decide
These break no rule, and most are documented, but each could hurt. I saw them all.

- **A second `--results` silently replaces the first.** For examples/chile.json,
  `--results failed.jsonl --results ok.jsonl` prints `up: 8 of 8` and `table: no failure`, though
  every probe in the first file failed. Someone who keeps follow-ups in a second file could do that.
- **A line that's pasted twice can call a healthy link down.** If probe 1 of examples/chile.json is
  lost by chance, atacama is a suspect. With the same sheet twice over, it's `down: atacama`.
- **An excused station's pending probe holds back a follow-up,** though it won't be sent that night.
  Take a failed probe from Concepción over maule, and a pending one from Santiago. With
  `--excuse Santiago`, maule gets no follow-up, though Concepción could send one.
- **`--excuse` is refused where turning one more probe would do** (the open question in NOTES.md).
  In the chain a–b–c, with allowances and a `max_hops` of 1, a can't be excused, though c is idle.
- **The search can leave a link unwatched** that other routes would pinpoint, as in README.md's
  example of four links.
- **Dead ends can cost minutes.** Two stations, with a full mesh of 11 routers hanging off one of
  them and a `max_hops` of 20, took 116 s to plan. With 10 routers, it's 5 s.
- **A name can be invisible, or look like another.** A link named just U+00AD, U+2800 or U+3164 isn't
  refused as blank, and its row reads `1 -> `. A Latin and a Cyrillic `a` get rows that look alike.

## 2027-01-07, a second review, at 82e1c43
I found no new bug. The code hasn't changed since the review above, so its two bugs are still open.

**What I tried,** where that review didn't look:
- Every Unicode character in a name, through the report, `--sheet`, `--results` and `--excuse`, and
  33,000 names respelled at random. Repeated JSON keys, other encodings, odd numbers, and networks
  with no stations or no links.
- Ctrl-C, kills, a 15 s suspension, `nohup`, 40 runs at once, slow and non-blocking pipes, an empty
  or misleading environment, stray Python files in the working folder, and a moved program.
- Up to ten million paths, and the time of a diagnosis against its plan's on 12 networks, with hubs,
  parallel links and two tiers of switches. On the plan's own sheet, the diagnosis was always quicker.
- Raising `max_hops` or an allowance on 2,000 small networks, and `max_hops` on 120 meshes. On
  650,000 small networks, a model of the search never gave up a pinpointed link to save a probe.

### For the owner to decide
None of these breaks a rule, but each could hurt. I saw them all.

- **With tight allowances, the plan can leave most links unwatched for no need.** Take the mesh
  `every_other_place(60, 1), mesh(60, 100)` from test/large.py, with a `max_hops` of 5. The plan is
  no better than the old selection: 30 probes pinpoint 27 links and leave 65 unwatched. A short
  script found 30 probes that pinpoint 63 and leave 2 unwatched, within the allowances, and keeping
  apart every pair that the old selection does. Seeds 1 to 20 were all alike, with 59 to 67 links
  unwatched where 2 to 9 would do. README.md admits the gap, but its example loses just one link.
- **A link that breaks during the night can get a healthy one called down.** Stations a, b and c
  have allowances of 1, 2 and 1, and links la, lb and lc to one router, with a `max_hops` of 2.
  Probe 1, over la and lc, is ok, and then la breaks. Probe 2, over lb and la, fails, and so does
  the follow-up that the program proposes. It prints `up: 2 of 3`, `down: lb` and `table: lb`, with
  no stray to warn anyone. README.md assumes that no link changes between probes, but rule 10 in
  NOTES.md doesn't say so, and follow-ups are always sent later than the plan's probes.
- **Raising `max_hops` can make the plan worse,** though rarely (4 of the 2,000 networks). Stations
  a, b, c and d have allowances of 1, 2, 1 and 0, e and f are routers, and the links are b–a, c–b,
  d–c, e–a, f–e, f–a, e–f, c–a and c–f. With 3 hops, 6 links are pinpointed and 1 is unwatched. With
  4 hops, 4 are pinpointed and 5 unwatched.
- **Planning can take minutes where the old module takes seconds,** with no dead ends. A ring of 500
  stations with a `max_hops` of 500 took 254 s, against 18 s for the old module alone. 2,000 stations
  round one router took 194 s against 41 s, with a `max_hops` of just 2. All had allowances of 2.
