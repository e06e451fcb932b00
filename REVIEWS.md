# Reviews

## 2027-01-07, at ff370d8: no bug found

### What I tried
All of it was on the built program. The checker was my own, and worked from the plan's text alone.

- 40,000 random plans, of which 16,000 could be finished around a drain that stands free. They had
  odd fixtures, half-marked tiles, wrong marks and sides of up to 129. Each was accepted or refused
  for the right reason and line, and each floor fitted its marks and its counts. A drain that's
  joined to a wall gave the same tiles as `X`. For a third of the floors, I also matched the picture
  to the plan, and read the plan back.
- Uniformity. In 150 marked rooms, 125 with a free drain, I compared each tile's exact chance with
  2,000 floors. At sides of 14 to 26, I compared the drain's level with that of floors that happen
  to have a tile there. No bias held up in a larger run on fresh seeds.
- A side of 48 with the drain in the middle or in a frozen corner, or among winding fixtures. Each
  took 0.1 s or less. Fifteen thin, uneven or large rooms gave one floor on 1 to 4 threads.
- Plans that were cut short, doubled, empty, in UTF-16, piped in or reached through a link. Also a
  full disk, four runs saving one file at once, and a run that was killed.
- The given cases and the README's examples, which all match.

### For the owner to decide
None of these breaks a rule, but each could hurt a user.

1. **Should `--out` replace the marks without a word?** The README says to try other seeds, and then
   that `--out` may name the file that `--keep` reads. Do both, with
   `3 --keep room.txt --out room.txt --plan` and seeds 1, 2 and 3, and you get seed 1's floor three
   times. The first run fills in the dots, so the file no longer says which tiles were really down.
   Only `# New: 0 light, 0 medium, 0 dark` hints at it. Leave out `--plan`, and the marks are
   replaced by the picture, which `--keep` can't read.
2. **Should a plan be refused if its title names another room?** Swapping the first two sides leaves
   every line the same length, and titles and indents are ignored. So a plan headed "4 by 3 by 3",
   with only dots and a drain, is accepted by `3 4 3 --keep`. The floor is for the mirrored room.
3. **Is a free drain too slow in a very large room?** NOTES.md asks this too. A side of 300 with a
   drain in the middle took 112 s on four threads, and 1.5 s with no marks. Nothing is shown
   meanwhile.
4. **Should a finished plan be quick to draw?** Turning a whole plan of side 600 into its picture
   with `--keep` took 17 s, though there's no tile to choose. Making that plan took 18 s.

The owner has already accepted that long, narrow rooms are slow. `5000 1 1` took 25 s.
