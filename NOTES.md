# Notes

## Open questions
None.

## Rules that must always hold
A planned unit counts as new in all of these.
1. The assigned and reserved shares add up to exactly the total that I stated.
2. My new unit gets the same shares as every identical new unit.
3. Nobody in my phase gets more shares than I do for a smaller weighted area.
4. My registered shares never change.
5. Nobody is left without a share, and rounding never costs a unit or an unbuilt phase a whole
   share. No unit but the balancing one gets a whole share above its exact share.
6. A total that's suggested to me works with no balancing unit, and no nearer one on that side that
   does is passed over. Mine is refused only if no rounding hits it, unless I'm told that there were
   too many to try.
7. I'm warned whenever what the registered units leave is far from what the rest would get at their
   rate, a new unit is far from a registered twin, a reserve is far above its exact share or a
   promise is far from its due, and get none of these warnings otherwise. A warning never changes
   the schedule or the exit code.
8. My unit gets exactly what it, or any identical new unit, was promised.
9. If I run the next file with the same total and weights, with any of its planned rows changed to
   new, it's never refused, and every unit keeps its shares.
10. No refusal blames the registered shares alone for a limit that comes from a promise.
11. Naming a balancing unit never changes a schedule that works without one. I get a note whenever
    it takes shares, and at no other time.
12. Reordering my rows never changes anyone's shares.

## Other rules
- Headings, words and names match whatever their case and outer spaces. Names also match whatever
  their invisible marks, and however their words are spaced. Where names settle a tie between
  reserves, they're compared as they're matched, and the first wins.
- Empty rows are skipped. An unknown column, a value with no heading and a unit named twice in a
  phase are all refused. That includes unbuilt rows, even with a placeholder such as "TBD". Blank
  names may repeat.
- "No such unit" comes after any mistake in the file, and before any warning or conflict. Of several
  conflicts, unequal promises are reported first, then a promise that's out of order, and then a
  unit that no share fits between registered ones.
- A limit that a registered or promised unit puts on a new one also binds that unit's twins in other
  phases. A promise doesn't have to match a registered unit of the same area.
- A unit or a reserve that's held at a limit isn't rounded away from it. One that's held at its
  least may still take the shares that no rounding places.
- A phase's reserve isn't ranked against its units.
- If the balancing unit would break rule 2, 3, 4 or 8, no other rounding is tried.
- The warning about a registered twin goes by the balancing unit's full shares.
- The tables leave out a name's direction marks, and replace its line breaks. A reserve's warning
  and the lines about a balancing unit show names that way too. Other messages show them as they
  were typed, with most control characters escaped.
- A name counts as right-to-left by what the table shows of it, so an invisible mark alone doesn't
  make it so. Arabic punctuation does.
