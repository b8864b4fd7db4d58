# Reviews

## 2027-01-08, at c489920
I found one bug, which is about time. I found no wrong schedule, panic or lost data.

### Bug: refusing a city's total can take minutes
Half of these 100,000 units have one floor plan, and the rest were each surveyed, at 40 to 250 m²:

```
awk 'BEGIN { print "phase,unit,area"; for (i = 0; i < 100000; i++)
  printf "A,%d,%.2f\n", i, (i % 2 ? 150 : 40 + (i / 2 * 7919 % 21000) / 100) }' > city.csv
tmp/main city.csv --total 250000
head -40001 city.csv | tmp/main - --total 100000
```

- **Right answer:** the refusal and its suggestions, within seconds. This is the size of city that
  README.md times, and the program divides the same file in under a second for 200,000, 232,024 or
  262,366. README.md admits slower suggestions, but its example is 40 s, beside a mall of
  100,000,000 m². These files have only ordinary flats.
- **What it did:** the first run printed nothing for **396 s**, and then refused the total and
  suggested 232018, 232024, 262366 and 262368. The second, at SPEC.md's own total, took **80 s**.
- Of 400 drawn cities of 5,000 to 100,000 units, 3 took 40 s or more. All three had a common plan
  among many one-off areas, and 2 or 2.5 shares a unit on average.

### For the owner to decide
These follow the documents, but could hurt a user.
1. **Nothing caps what the balancing unit takes.** With 5,000 flats of 50 m² and a total of 99,000,
   a balancing unit of 60 m² gets 4,000 shares against an exact 23.75. That's 4% of the development,
   where the ticket speaks of "the few odd shares". The note shows both figures.
2. **Balancing hides that some roundings weren't tried.** Put two units of 100.001 m² in phase A,
   unit x of 100 m² in phase X, and one of each area from 99.985 to 99.999 in both. A total of 3301
   is refused with "there may be one", and there is one. With x as the balancing unit, it gets the
   usual note, and no word of that. In a drawn file of 58 units, the balancing unit got 52 against
   an exact 49.93, though a rounding that gave it 50 hit the total.
3. **A near twin gets no warning.** Register 100 m² with 1,000 shares in phase A, and add a new
   100.01 m² in phase B. At a total of 10,000, it gets 9,000 and nothing is said. So a forgotten
   unbuilt phase can go unnoticed, unless two areas match exactly.
4. **`--csv` changes common unit names.** It writes 1-01 as `'1-01` and 001 as `'001`, so that a
   spreadsheet won't convert them. Excel shows that mark, and a registry's import would keep it.
5. **A larger surveyed city is slow even when its total works.** 300,000 units with drawn areas and
   balconies, nearly all different, took 109 s. The file may have 10,000,000 rows.

### What I tried
- 30,000 drawn developments, against a model written for this review that tries every rounding in
  exact fractions. They mixed all four statuses, promises, shared plans and balancing units, and
  2,079 were balanced. The schedules, exact shares, refusals and presence of the note all agreed,
  and every suggested total worked. Shuffling the rows changed nothing, and each `--next` file kept
  every unit's shares.
- Odd numbers, totals at both limits, repeated options and headers, stray quotes and line endings,
  Arabic names with direction marks, and names that look like options, formulas or "Total".
- A linked file, a folder, a file cut short, a full disk, and `--next` and `--csv` piped back in.
- 10,000,000 rows of 97 areas, which got a refusal with suggestions in 38 s. One more is refused as
  wrong input.

## 2027-01-08, a second review, at f35b029
I found three bugs: one in how a table shows, and two about ties. I found no panic or lost data, and
nothing that breaks SPEC.md's rules. The code hasn't changed since the review above, so its bug is
still open.

### Bug 1: an Arabic phase name puts figures under the wrong headings
```
printf 'phase,unit,area,status\nA,1,100,new\nالكثبان,,900,unbuilt\n' | tmp/main - --total 1000
```

- **Right answer:** the unbuilt phase shows 0 under Registered, and 900 under Reserved. The program
  is for a Gulf city, and accepts Arabic names on purpose.
- **What it did:** the bytes are in the right order, but wherever Unicode's rules for right-to-left
  text apply, the whole row is reversed. With `#` for each Arabic letter, the summary shows as below.
  So an unbuilt phase seems to have 900 registered shares, and nothing reserved.

  ```
  Phase    Registered  New  Reserved  Shares
  A                 0  100         0     100
  900     900       0    0           #######
  Total             0  100       900    1000
  ```

- In the first table, such a phase swaps places with a unit's number. Ending the name with a
  left-to-right mark doesn't help.
- I saw this by laying the output out with FriBidi, as left-to-right lines, and not in a terminal.
  A terminal that doesn't support right-to-left text would keep the columns in order.

### Bug 2: a tie can go against the larger units
```
printf 'phase,unit,area\nA,1,121\nA,2,121\nA,3,105\nA,4,105\nA,5,105\nA,6,85\nA,7,85\nA,8,73\n' |
  tmp/main - --total 10000
```

- **Right answer:** 1513 for 121 m², 1312 for 105, 1063 for 85 and 912 for 73. Every exact share
  ends in .50, so the two roundings that hit the total are equally fair, and NOTES.md says that
  "larger units are favored". This one rounds the largest units up and the smallest down, and rounds
  up more area: 412 m² against 388.
- **What it did:** the opposite, with 1512, 1313, 1062 and 913.
- Of 5,191 drawn ties, 51 went against the larger units in all three of those senses.

### Bug 3: the order of the rows can decide a tie between reserves
```
printf 'phase,unit,area,status\nA,1,100,new\nEast,,50,unbuilt\neast,,50,unbuilt\nNorth,,100,unbuilt\n' |
  tmp/main - --total 1001
```

- **Right answer:** the same shares if the rows for `East` and `east` are swapped. NOTES.md says
  that names match whatever their case, and that "the order of the rows never decides".
- **What it did:** East got 334 and North 333. With those rows swapped, East got 333 and North 334.

### For the owner to decide
1. **A suggested total can leave the later phases almost nothing, with no warning.** Drop a zero
   from README.md's first example, for a total of 10,000. It's refused, and 10633 is said to work.
   That gives each of Marina's units 1 share, from the 76.5 m² flats to the 180 m² shop, and reserves
   2 for Dunes. A registered flat of 85 m² has 4,250. Nothing goes to standard error.
2. **The limit of 16 areas does cost schedules.** In 492 drawn developments with more than 16 areas
   between two whole shares, 23 were refused though a rounding hit the total. One had only 81 units.
   Each refusal said that there may be one. Another 123 got a schedule that wasn't the fairest, and
   weren't told.
3. **Warnings can be lost while the run succeeds.** With `2>/dev/full`, a schedule that needs a
   warning is printed without it, and the exit code is 0.
4. **Arabic and Western digits make different names.** Units 101 and ١٠١ of one phase both get
   shares, so a flat that's listed both ways is counted twice.

### What I tried
- 6,000 drawn developments of 2 to 5 towers with similar areas, against an exact model that has no
  limit of 16 areas. All 5,508 that were within the limit agreed on refusal and on fairness.
- 600 drawn cities of 2,000 to 100,000 units, with up to 300 phases that share floor plans. None took
  more than about a second, though 107 were refused.
- 10,000,000 rows with a total that works, as a table, `--csv` and `--next`. Each took about 30 s
  and 5 GB.
- Closed standard streams, control characters in names, an option that isn't UTF-8, exponents in
  areas, and the smallest area beside the largest.
