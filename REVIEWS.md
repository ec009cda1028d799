# Reviews

## 2027-01-07, at e8f4352
I found two bugs, and no wrong plan, table, diagnosis or follow-up.

**What I tried.** 1,000 drawn networks against a model written afresh from the tickets: both costs,
`--excuse` and its refusals, and 1,424 diagnoses with their follow-ups, appended round after round.
Odd names, command lines and JSON. Sheets that were empty, cut short, doubled, piped from `--sheet`
or saved as on Windows. Full and closed streams, a link to the program, and Python short of memory.
Rings, stars, trees, grids, meshes and chains of up to 10,000 links, for time.

### Bug 1: a diagnosis takes minutes, and several times as long as planning
In a chain of 500 links, each station probes the last one, and the last link is down:

```python
import json
n = 500
links = [{"name": f"l{i}", "from": f"s{i}", "to": f"s{i+1}"} for i in range(n)]
stations = [{"name": f"s{i}", "allowance": 2} for i in range(n + 1)]
json.dump({"max_hops": n, "stations": stations, "links": links}, open("chain.json", "w"))
with open("night.jsonl", "w") as sheet:
    for i in range(n):
        line = {"sender": f"s{i}", "receiver": f"s{n}", "result": "failed"}
        print(json.dumps(line | {"links": [link["name"] for link in links[i:]]}), file=sheet)
```

    time tmp/main chain.json
    time tmp/main --results night.jsonl chain.json

**Right:** "A diagnosis should take no longer than planning that network" (NOTES.md), and a sheet
may hold any possible probes. For a long chain, README.md allows only "a little longer".

**Seen:** the diagnosis took about four times as long as the plan, in each of two runs. The plan's
own sheet for that network, with every probe failed, takes 6 s.

| `n` | Allowance | Plan | Diagnosis |
|-|-|-|-|
| 100 | 2 | 0.16 s | 0.26 s |
| 300 | 2 | 10 s | 24 s |
| 500 | 2 | 46 s | 189 s |
| 300 | 0 | 1.7 s | 17 s, though nobody can send a follow-up |

### Bug 2: a sheet with an extra or misspelled field is also blamed on line 1
    tmp/main --sheet examples/chile.json | sed '3s/}$/,"note":"x"}/' |
      tmp/main --results - examples/chile.json

**Right:** a message that names line 3 alone. Line 1 is right, and "only the first wrong line is
named" (NOTES.md).

**Seen:** `probes: invalid sheet: line 3: line 1: the name at column 117 isn't allowed here`. With
`reslt` for `result`, it's `line 3: line 1: reslt isn't allowed here. Did you mean result?`. The exit
code is 1, as it should be.

### For the owner to decide
These break no rule, and most are documented, but each could hurt. I saw them all.

- **A second `--results` silently replaces the first.** For examples/chile.json,
  `--results failed.jsonl --results ok.jsonl` prints `up: 8 of 8` and `table: no failure`, though
  every probe in the first file failed. Someone who keeps follow-ups in a second file could do that.
- **A line that's pasted twice can call a healthy link down.** If probe 1 of examples/chile.json is
  lost by chance, atacama is a suspect. With the same sheet twice over, it's `down: atacama`.
- **An excused station's pending probe holds back a follow-up,** though it won't be sent that night.
  Take a failed probe from Concepción over maule, and a pending one from Santiago. With
  `--excuse Santiago`, maule gets no follow-up, though Concepción could send one.
- **`--excuse` is refused where turning one more probe would do** (the open question in NOTES.md).
  In the chain a–b–c, with allowances and a `max_hops` of 1, a can't be excused, though c is idle.
- **The search can leave a link unwatched** that other routes would pinpoint, as in README.md's
  example of four links.
- **Dead ends can cost minutes.** Two stations, with a full mesh of 11 routers hanging off one of
  them and a `max_hops` of 20, took 116 s to plan. With 10 routers, it's 5 s.
- **A name can be invisible, or look like another.** A link named just U+00AD, U+2800 or U+3164 isn't
  refused as blank, and its row reads `1 -> `. A Latin and a Cyrillic `a` get rows that look alike.
