# Reviews

## 2027-01-09, at 45e8b5f

I drove the built page in Chromium, with real files. "The augers" are the records in TICKET.md.

- 40 drawn sets of records, with late, waiting, repeated and withdrawn claims, were compared in every month with a separate working of README.md's rules. All 604 verdicts and 100 downloads agreed, including 19 named lots and 3 dropped ones.
- Odd files: other separators, encodings and line endings, quotes, every row twice, a file cut short, a file changed after it was chosen, a single month, the years 0 and 9999, and serials up to 63 bits.
- The largest records, with 1.2 million readings and 55,000 claims, opened in 3 s. A change of month or part took under a second.

I found nothing wrong with withdrawals or "No reading yet". The three bugs are older.

### Bugs, worst first

**1. Old machines are taken for a bad batch, if a part wears out after 1,100 hours.**

- Input: the augers' builds. Put all 21 claims at 2,050 hours. Give each machine one reading, on 2022-08-31: 2,100 hours for those 21, and 1,900 for the other 79.
- Right answer: no batch. Every auger that reached 2,050 hours failed there, and no other has got that far. SPEC.md says that a machine contributes only the hours that it has reached. "How it works" says that each hour is judged in "the same 100-hour band, so old machines and hard crops aren’t mistaken for a batch". With 1,000 taken off all those hours, the page names no batch.
- What it did: "Acme’s lot 7B is the bad batch", with "21 failures, where hours and crops would explain 9.1", and 25 machines to inspect.
- Ordinary records do it too. I drew 2,000 machines built evenly over four years, each working 400 to 600 hours a year, with five years of records. Every part had the same spread of lives (Weibull, shape 5, scale 2,500 h), so there was no bad batch. All 10 such fleets got "A bad run" among the oldest machines, "look at the assembly line too", and 143 to 349 machines to inspect. With all hours divided by three, 1 of the 10 did.
- README.md does say that the last band takes all hours after 1,100. But records may go to 99,999 hours, and neither the page nor "Limits" warns of this.

**2. A row with too many values is misread with no warning, if its last value is empty.**

- Input: the augers, with an empty last column `notes` in the claims, and the added row `K124,2022-08-02,Auger,1,200,`. That's six values under a header of five.
- Right answer: the files are refused. README.md says that "`1,200` is refused, and so is a row with more values than its header". Without `notes`, the row is refused.
- What it did: it opened them, and counted a failure at 1 hour. The run became "K040 to K124", with 22 failures. Written as `1200`, the claim waits, and the run ends at K120 with 21.
- The other files do the same, given such a column. The reading `K200,2022-08-31,1,200,` is 1 hour. With the supplier written as `Acme, Inc.` and no quotes, the headline is "Acme’s lot Inc. is the bad batch".

**3. A big-endian UTF-16 file is refused, for a false reason.** This one is small.

- Input: the augers' builds, saved as UTF-16 BE with its byte order mark.
- Right answer: it opens, as UTF-16 LE does. README.md has only "a file that isn't UTF-8 or UTF-16" read as Windows-1252.
- What it did: it gave six problems, starting with "The column “serial” is missing."

### For the owner to decide

I saw each of these. They follow README.md or could be meant, but could hurt a user.

1. **A lot that's alone in the run is never named,** which is likely when a factory uses one lot at a time. Give 7B to all the augers from K040 to K140. The page says "A bad run, but no lot stands out", and that "the differences between their lots aren’t enough to blame one", of a single lot. The ten machines with 7B from K122 on aren't listed.
2. **Two stray quotes can swallow the claims between them.** Add `notes` to the augers' claims, with `"loud` on line 3 and `cracked 5"` on line 16. That's valid CSV for one long note, so 13 claims vanish, and the verdict is "Too few failures to name a batch". The page never says how many rows it read.
3. **Withdrawals can be missed with no warning.** A column headed `Withdrawn on` is ignored, so 7B is blamed on 21 withdrawn claims. It's also blamed if the withdrawals are added as copies of the claims' rows, though the verdict then says "Not counted: 21 withdrawn claims."
4. **A withdrawal doesn't correct earlier months.** Withdraw all 21 claims on 2022-09-01, and August still blames 7B, with no hint of it. The ticket doesn't say when a withdrawal counts.
5. **An old reading of zero is reported as never having worked.** If K042's only reading is 0 on its build date, August 2022 says "1 has never worked". It may well have worked, like a machine with no reading.
6. **"2 have no reading yet." counts only the run.** In the ticket's case 7, remove K124's readings too. The list then has three rows that say "No reading yet", under that sentence.
7. **A file that's cut short in its last row is accepted.** A claim at `150` cut to `15` fails at 15 hours, and one that has lost its withdrawal counts again.
8. **The download doesn't always have names as they were written.** The serial `042` becomes `'042` and the lot `007` becomes `'007`. That keeps the zeros in a spreadsheet, but no longer matches the builds. The file also has no byte order mark, without which `stet doc` says that Excel garbles a crop like `Blé`. I had no Excel to try.
9. **"Too few failures to name a batch" can head a part that always fails.** If all 99 augers that have worked fail at 150 hours, it adds that the worst stretch "has 0 failures".
10. **The six "Limits" in README.md all happen as described.** Two of them hide a bad lot with no warning. In a fleet of 1,000, a second lot with 25 failures in 25 machines is in neither the verdict nor the list. And if just the augers with 7B work in oats, the verdict is "Chance alone could do that."
