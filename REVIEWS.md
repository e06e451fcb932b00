# Reviews

## 2027-01-07, at ff370d8: no bug found

### What I tried
All of it was on the built program. The checker was my own, and worked from the plan's text alone.

- 40,000 random plans, of which 16,000 could be finished around a drain that stands free. They had
  odd fixtures, half-marked tiles, wrong marks and sides of up to 129. Each was accepted or refused
  for the right reason and line, and each floor fitted its marks and its counts. A drain that's
  joined to a wall gave the same tiles as `X`. For a third of the floors, I also matched the picture
  to the plan, and read the plan back.
- Uniformity. In 150 marked rooms, 125 with a free drain, I compared each tile's exact chance with
  2,000 floors. At sides of 14 to 26, I compared the drain's level with that of floors that happen
  to have a tile there. No bias held up in a larger run on fresh seeds.
- A side of 48 with the drain in the middle or in a frozen corner, or among winding fixtures. Each
  took 0.1 s or less. Fifteen thin, uneven or large rooms gave one floor on 1 to 4 threads.
- Plans that were cut short, doubled, empty, in UTF-16, piped in or reached through a link. Also a
  full disk, four runs saving one file at once, and a run that was killed.
- The given cases and the README's examples, which all match.

### For the owner to decide
None of these breaks a rule, but each could hurt a user.

1. **Should `--out` replace the marks without a word?** The README says to try other seeds, and then
   that `--out` may name the file that `--keep` reads. Do both, with
   `3 --keep room.txt --out room.txt --plan` and seeds 1, 2 and 3, and you get seed 1's floor three
   times. The first run fills in the dots, so the file no longer says which tiles were really down.
   Only `# New: 0 light, 0 medium, 0 dark` hints at it. Leave out `--plan`, and the marks are
   replaced by the picture, which `--keep` can't read.
2. **Should a plan be refused if its title names another room?** Swapping the first two sides leaves
   every line the same length, and titles and indents are ignored. So a plan headed "4 by 3 by 3",
   with only dots and a drain, is accepted by `3 4 3 --keep`. The floor is for the mirrored room.
3. **Is a free drain too slow in a very large room?** NOTES.md asks this too. A side of 300 with a
   drain in the middle took 112 s on four threads, and 1.5 s with no marks. Nothing is shown
   meanwhile.
4. **Should a finished plan be quick to draw?** Turning a whole plan of side 600 into its picture
   with `--keep` took 17 s, though there's no tile to choose. Making that plan took 18 s.

The owner has already accepted that long, narrow rooms are slow. `5000 1 1` took 25 s.

## 2027-01-07, at 984abe4: no bug found

### What I tried
This looks where the review above didn't. All of it was on the built program.

- That a marked floor is the one that the seed's coins lead to, which isn't proved. A plain shuffle
  of my own started from another seed's floor, with any drain at the same level. It ended as the
  program's floor, tile for tile, for all 3,088 plans. Their sides were up to 48, or 135 in thin rooms.
- The drain's level, exactly. I counted each level's floors by another method, Kasteleyn's, in 2,280
  rooms, six of them with sides of 36 to 48. Then I worked out the seeds that fall just either side
  of each boundary between levels, and at both ends. All 14,000 runs gave the right level. Another
  1,686 plans with a drain had no floors by my count, and each was refused.
- Other builds. Those 3,088 plans gave the same floors without AVX-512, and in a development build.
  The version before the drain gave the same output for 1,365 plans without one, refusals included.
- `STET_CORES` from 1 to 256 in three large rooms, with and without marks, which changed no floor.
  Twelve runs at once took about as long as with one thread each. On a busy machine, threads cost
  0.13 s at worst.
- Seeds that are consecutive, or differ only in their high bits. Over 30,000 of each, the number of
  cubes had the variance that theory gives, and neighbors weren't correlated. No two seeds below
  10,000 start within 2 * 10^11 places in the generator's cycle, and a side of 600 uses under half that.
- The edges of every option. `--out` as a named pipe, a standard stream, a dangling or looping link,
  or a name that's long or isn't UTF-8. Closed and non-blocking streams, and Ctrl-C during the save.
- Plans with a trailing comment, a no-break space, an ellipsis, or zeros for the drain. All are refused.
- Sides of 20,000 and 65,535, for their first 25 s, with no panic. `65535 1 65535` took 2 GB.
- The picture, drawn by a small renderer of my own, and not by a browser. The walls, the bath, the
  drain and the frozen corners are where they should be.

### For the owner to decide
Neither breaks a rule. The four questions above still stand.

1. **Should the README warn that a seed doesn't carry a job on?** Print `12 --seed 1 --plan`, lay its
   first six strips, and put dots on the rest. Then `12 --seed 1 --keep room.txt --plan` has the same
   title, but 59 of the tiles still to lay are different. That happened for 93 of 100 seeds. The new
   floor fits, but a tiler who marks progress in this way loses the pattern that they chose.
2. **Should a wrong `--out` be reported before the work?** NOTES.md says that it's reported late.
   `400 --seed 1 --out nodir/x.svg` ran for 4 s first, and a free drain at a side of 300 would waste
   about two minutes. The seed is known, so only time is lost.
