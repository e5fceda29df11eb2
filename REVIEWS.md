# Reviews

## 2027-01-09, at 45e8b5f

I drove the built page in Chromium, with real files. "The augers" are the records in TICKET.md.

- 40 drawn sets of records, with late, waiting, repeated and withdrawn claims, were compared in every month with a separate working of README.md's rules. All 604 verdicts and 100 downloads agreed, including 19 named lots and 3 dropped ones.
- Odd files: other separators, encodings and line endings, quotes, every row twice, a file cut short, a file changed after it was chosen, a single month, the years 0 and 9999, and serials up to 63 bits.
- The largest records, with 1.2 million readings and 55,000 claims, opened in 3 s. A change of month or part took under a second.

I found nothing wrong with withdrawals or "No reading yet". The three bugs are older.

### Bugs, worst first

**1. Old machines are taken for a bad batch, if a part wears out after 1,100 hours.**

- Input: the augers' builds. Put all 21 claims at 2,050 hours. Give each machine one reading, on 2022-08-31: 2,100 hours for those 21, and 1,900 for the other 79.
- Right answer: no batch. Every auger that reached 2,050 hours failed there, and no other has got that far. SPEC.md says that a machine contributes only the hours that it has reached. "How it works" says that each hour is judged in "the same 100-hour band, so old machines and hard crops aren’t mistaken for a batch". With 1,000 taken off all those hours, the page names no batch.
- What it did: "Acme’s lot 7B is the bad batch", with "21 failures, where hours and crops would explain 9.1", and 25 machines to inspect.
- Ordinary records do it too. I drew 2,000 machines built evenly over four years, each working 400 to 600 hours a year, with five years of records. Every part had the same spread of lives (Weibull, shape 5, scale 2,500 h), so there was no bad batch. All 10 such fleets got "A bad run" among the oldest machines, "look at the assembly line too", and 143 to 349 machines to inspect. With all hours divided by three, 1 of the 10 did.
- README.md does say that the last band takes all hours after 1,100. But records may go to 99,999 hours, and neither the page nor "Limits" warns of this.

**2. A row with too many values is misread with no warning, if its last value is empty.**

- Input: the augers, with an empty last column `notes` in the claims, and the added row `K124,2022-08-02,Auger,1,200,`. That's six values under a header of five.
- Right answer: the files are refused. README.md says that "`1,200` is refused, and so is a row with more values than its header". Without `notes`, the row is refused.
- What it did: it opened them, and counted a failure at 1 hour. The run became "K040 to K124", with 22 failures. Written as `1200`, the claim waits, and the run ends at K120 with 21.
- The other files do the same, given such a column. The reading `K200,2022-08-31,1,200,` is 1 hour. With the supplier written as `Acme, Inc.` and no quotes, the headline is "Acme’s lot Inc. is the bad batch".

**3. A big-endian UTF-16 file is refused, for a false reason.** This one is small.

- Input: the augers' builds, saved as UTF-16 BE with its byte order mark.
- Right answer: it opens, as UTF-16 LE does. README.md has only "a file that isn't UTF-8 or UTF-16" read as Windows-1252.
- What it did: it gave six problems, starting with "The column “serial” is missing."

### For the owner to decide

I saw each of these. They follow README.md or could be meant, but could hurt a user.

1. **A lot that's alone in the run is never named,** which is likely when a factory uses one lot at a time. Give 7B to all the augers from K040 to K140. The page says "A bad run, but no lot stands out", and that "the differences between their lots aren’t enough to blame one", of a single lot. The ten machines with 7B from K122 on aren't listed.
2. **Two stray quotes can swallow the claims between them.** Add `notes` to the augers' claims, with `"loud` on line 3 and `cracked 5"` on line 16. That's valid CSV for one long note, so 13 claims vanish, and the verdict is "Too few failures to name a batch". The page never says how many rows it read.
3. **Withdrawals can be missed with no warning.** A column headed `Withdrawn on` is ignored, so 7B is blamed on 21 withdrawn claims. It's also blamed if the withdrawals are added as copies of the claims' rows, though the verdict then says "Not counted: 21 withdrawn claims."
4. **A withdrawal doesn't correct earlier months.** Withdraw all 21 claims on 2022-09-01, and August still blames 7B, with no hint of it. The ticket doesn't say when a withdrawal counts.
5. **An old reading of zero is reported as never having worked.** If K042's only reading is 0 on its build date, August 2022 says "1 has never worked". It may well have worked, like a machine with no reading.
6. **"2 have no reading yet." counts only the run.** In the ticket's case 7, remove K124's readings too. The list then has three rows that say "No reading yet", under that sentence.
7. **A file that's cut short in its last row is accepted.** A claim at `150` cut to `15` fails at 15 hours, and one that has lost its withdrawal counts again.
8. **The download doesn't always have names as they were written.** The serial `042` becomes `'042` and the lot `007` becomes `'007`. That keeps the zeros in a spreadsheet, but no longer matches the builds. The file also has no byte order mark, without which `stet doc` says that Excel garbles a crop like `Blé`. I had no Excel to try.
9. **"Too few failures to name a batch" can head a part that always fails.** If all 99 augers that have worked fail at 150 hours, it adds that the worst stretch "has 0 failures".
10. **The six "Limits" in README.md all happen as described.** Two of them hide a bad lot with no warning. In a fleet of 1,000, a second lot with 25 failures in 25 machines is in neither the verdict nor the list. And if just the augers with 7B work in oats, the verdict is "Chance alone could do that."

## 2027-01-09, a second review, at c68699e

The first review checked the verdicts against README.md's rules, and tried odd files. So I tried the charts and the controls, and asked whether the verdict's words are true of records with a known answer. All of it was on the built page, in Chromium.

- I took 840 random steps among filters, sliders, parts, months and the zoom, in 12 drawn sets of records. The bars of the four linked charts and of the selected part agreed with a separate working after each step. So did the ends of 2,514 failure curves, 110 downloads, and 91 records opened by clicking a dot.
- I found nothing wrong with odd addresses, fast dragging, opening records twice or during a replay, closing the form while it reads, cancelling the file chooser, touch, time zones, or widths from 320 to 1,920 pixels.
- Daily readings of 5,000 machines for five years, which is 9 million rows, opened in 19 s. A file with 2.6 million problems was refused in 4 s.

In all three bugs the figures follow README.md's rules, and what the page concludes from them is false. Unless an input says otherwise, its machines are K0001 and up, built on 2021-03-15 for Barley, with one part, Auger, from Bolt's lot A1. Its claims are at 150 hours, dated 2022-07-20.

### Bugs, worst first

**1. An innocent lot or run is blamed if meters are also read when a part fails.** A dealer who makes a claim would ordinarily note the meter.

- Input: 1,000 machines, of which every tenth has a claim, and a reading of 150 on the claim's date. All show 100 on 2021-08-31. K0001 to K0700 show 200 on 2022-08-31, and the rest haven't had that yearly reading yet.
- Right answer: no batch, or a warning that the readings can't show one. One auger in ten has failed all through the fleet. README.md says that "Meters are read irregularly", and "How it works" that chance gives a named run about once in 500 tries. With the other 300 readings added, the page names no batch.
- What it did: "A bad run", with "Machines K0700 to K1000 have had 31 failures, where hours and crops would explain 2.3", "look at the assembly line too", and 270 machines to inspect. The sidebar says "0 machines have no reading".
- Ordinary records do it too. I drew 2,000 machines built evenly from January 2021 to June 2023, each working 400 to 600 hours from July to October, with records up to October 2023. Every part failed at the same steady rate, once in 5,000 hours, and each year's machines had one lot. Meters were read each December and at each claim. In 10 fleets of 10, the headline was that the 2023 lot "is the bad batch". With 20 smaller lots, all 10 got "A bad run" and 922 to 1,242 machines to inspect. With the same failures and monthly readings, none got either.

**2. "Chance alone could do that" is said of a lot in which every part has failed.**

- Input: 5,000 machines, which all show 200 hours on 2022-08-31. The 30 odd serials from K2001 to K2059 have Acme's lot 7B, and all have a claim. So does every 25th machine in the fleet, which is an ordinary 4%.
- Right answer: 7B is named, or at least the engineer isn't told that this could be chance. The stretch has 33 failures in 60 machines. Chance would do that anywhere in this fleet less than once in 10^20 tries. If only every 50th machine has an ordinary claim, the page names 7B.
- What it did: "No batch stands out from chance", and "The worst stretch of serial numbers has 33 failures, where hours and crops would explain 2.8. Chance alone could do that." There's no badge, no table of lots and no list.
- The silence follows README.md's square root of five times all the failures. But "Limits" doesn't say that ordinary failures elsewhere can hide a small batch, however bad it is.

**3. The named lot is said to fail "far more than the others here" when another lot fails more.**

- Input: 1,000 machines, which all show 200 hours on 2022-08-31. The 60 multiples of 5 from K0405 to K0700 have Acme's lot 7B, and the 40 that aren't multiples of 15 have a claim. Every 20th machine from K0401 to K0781 has Crux's lot 9C, and the 15 of those up to K0681 all have a claim.
- Right answer: the page may name just one lot, but mustn't say that the others did far better. In the run, 9C has 15 failures in 15 machines and 2,250 hours. 7B has 40 in 60 machines and 10,000 hours. "How it works" says that a lot is named "only if it does far worse than the other lots there".
- What it did: "Lot 7B fails far more than the others here, and is the likely cause", above curves that show 9C at 100% and 7B at 67%. The five working machines with 9C aren't listed. "Limits" says that a second batch gets no warning, but this sentence denies that there is one.

### For the owner to decide

I saw each of these, and the first review has none of them.

1. **A lot that's still failing is said to have dropped out.** In 1,000 machines, 7B is named on 20 failures in its 30 machines. A year later it has 25, and a lot elsewhere has 40. The page names that one, and says of 7B "The evidence no longer singles it out." Its five working machines leave the list. That could stop a recall that's needed.
2. **Two bad lots in a row are put down to the assembly line.** Give K0401 to K0440 Acme's lot 7B and K0441 to K0480 its lot 7C, in 1,000 machines. Half of each fail, and nothing else does. The page names the run, blames neither lot, and says "look at the assembly line too".
3. **A bad lot that's spread through the fleet is put down to chance.** Give 7B to every 20th of 1,000 machines. All 50 fail, and nothing else does. The page says "Chance alone could do that", and compares no lots. SPEC.md asks only for runs, but "Limits" doesn't mention this.
4. **The claims file is accepted as the readings,** since it has all their columns. The augers then get "Too few failures to name a batch", and the only sign is the sidebar's "79 machines have no reading". If all three files are dropped on one box, it takes the first, whichever that is.
5. **A machine's record gives an old reading as the month's own.** If K042 was last read on 2021-08-31, it says "Its meter showed 100 h at the end of August 2022". The reading's date is shown nowhere. One that's never been read has "Its meter showed 0 h", and then "It had no reading by then."
6. **A lot written in two ways loses machines from the list.** Write the augers' lot as `7b` from K124 on. 7B is named, and those five machines aren't listed. Names have to match exactly, but a slip in a serial or a part is refused, and one in a lot isn't.
7. **A narrowed download has the whole list's name.** At `/`, search the list for "Rice". The file has 51 of the 158 machines, and is still `inspect-fleet-1-chain-2026-12.csv`.
8. **A run's machines are said to have been "built together", however long it is.** One in bug 1's drawn fleets has 1,067 machines, built over 17 months.
