# Reviews

## 2027-01-08, at c489920
I found one bug, which is about time. I found no wrong schedule, panic or lost data.

### Bug: refusing a city's total can take minutes
Half of these 100,000 units have one floor plan, and the rest were each surveyed, at 40 to 250 m²:

```
awk 'BEGIN { print "phase,unit,area"; for (i = 0; i < 100000; i++)
  printf "A,%d,%.2f\n", i, (i % 2 ? 150 : 40 + (i / 2 * 7919 % 21000) / 100) }' > city.csv
tmp/main city.csv --total 250000
head -40001 city.csv | tmp/main - --total 100000
```

- **Right answer:** the refusal and its suggestions, within seconds. This is the size of city that
  README.md times, and the program divides the same file in under a second for 200,000, 232,024 or
  262,366. README.md admits slower suggestions, but its example is 40 s, beside a mall of
  100,000,000 m². These files have only ordinary flats.
- **What it did:** the first run printed nothing for **396 s**, and then refused the total and
  suggested 232018, 232024, 262366 and 262368. The second, at SPEC.md's own total, took **80 s**.
- Of 400 drawn cities of 5,000 to 100,000 units, 3 took 40 s or more. All three had a common plan
  among many one-off areas, and 2 or 2.5 shares a unit on average.

### For the owner to decide
These follow the documents, but could hurt a user.
1. **Nothing caps what the balancing unit takes.** With 5,000 flats of 50 m² and a total of 99,000,
   a balancing unit of 60 m² gets 4,000 shares against an exact 23.75. That's 4% of the development,
   where the ticket speaks of "the few odd shares". The note shows both figures.
2. **Balancing hides that some roundings weren't tried.** Put two units of 100.001 m² in phase A,
   unit x of 100 m² in phase X, and one of each area from 99.985 to 99.999 in both. A total of 3301
   is refused with "there may be one", and there is one. With x as the balancing unit, it gets the
   usual note, and no word of that. In a drawn file of 58 units, the balancing unit got 52 against
   an exact 49.93, though a rounding that gave it 50 hit the total.
3. **A near twin gets no warning.** Register 100 m² with 1,000 shares in phase A, and add a new
   100.01 m² in phase B. At a total of 10,000, it gets 9,000 and nothing is said. So a forgotten
   unbuilt phase can go unnoticed, unless two areas match exactly.
4. **`--csv` changes common unit names.** It writes 1-01 as `'1-01` and 001 as `'001`, so that a
   spreadsheet won't convert them. Excel shows that mark, and a registry's import would keep it.
5. **A larger surveyed city is slow even when its total works.** 300,000 units with drawn areas and
   balconies, nearly all different, took 109 s. The file may have 10,000,000 rows.

### What I tried
- 30,000 drawn developments, against a model written for this review that tries every rounding in
  exact fractions. They mixed all four statuses, promises, shared plans and balancing units, and
  2,079 were balanced. The schedules, exact shares, refusals and presence of the note all agreed,
  and every suggested total worked. Shuffling the rows changed nothing, and each `--next` file kept
  every unit's shares.
- Odd numbers, totals at both limits, repeated options and headers, stray quotes and line endings,
  Arabic names with direction marks, and names that look like options, formulas or "Total".
- A linked file, a folder, a file cut short, a full disk, and `--next` and `--csv` piped back in.
- 10,000,000 rows of 97 areas, which got a refusal with suggestions in 38 s. One more is refused as
  wrong input.
