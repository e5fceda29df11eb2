# Finding the Bad Batch

A warranty dashboard for a maker of combine harvesters, with made-up fleets or your own records. Harvesters stand idle for months and then work day and night, so the page sets failures against working hours. For each part it finds the run of serial numbers with the greatest excess of failures, compares the supplier lots that were fitted there, and lists the machines that haven't failed yet.

It runs in the browser, with no server. It's written in Stet, whose pages are experimental, and has been tried only in Chromium.

    stet run --watch    # serves it at http://127.0.0.1:8080, and needs Node 22.15 or later
    stet prove --thorough
    stet test --thorough --scripts

## An open question

**Should rounding decide a tie between stretches?** If exactly every tenth of some like machines fails, every stretch from one failure to another has the same excess. Expected failures are rounded down to millionths, so the longest wins. The first case of the ticket "Stop blaming sound batches" is such a fleet, and gets "Too little excess to name a batch", on 70 failures against 69.1. The ticket expects "Too few failures to name a batch", as exact fractions would give. But it also says that a reading at a claim changes no figure, and that records without one keep their figures, and those two rules were kept. Neither headline names a run.

## Using it

- **Pick a part** to see its verdict. In the large chart each machine is a stalk as tall as its hours, and each failure is a dot. Click one for the machine's record. With the keyboard, Left and Right go from failure to failure, Up and Down from machine to machine, and Enter opens one.
- **Filter** by build date, hours worked or crop, and the other charts follow. Rest on a bar for its figures, or reach it with Tab and the arrow keys.
- **Replay** the three years to watch the evidence come in, or drag the slider to any month. Moving the slider pauses a replay, and so does picking any month under "By month of claim".
- **Download** the machines to inspect. The file follows the table's search and filters, and is named for the fleet, the part and the month, as in `inspect-fleet-12-knife-2025-10.csv`.
- **Try another fleet,** and ask what was planted in it. Each has two bad lots, a fault of the assembly line, a handful of damaged parts, a hard crop and a part that just wears out.
- **Open records** of your own, from three CSV files. "Sample files" downloads the made-up fleet that's shown in that form.

The address holds only the fleet, the part and the month, so a link to a made-up fleet shows the same finding.

## Your own records

| File | Columns | A row for |
|-|-|-|
| Builds | `serial,built,crop,part,supplier,lot` | each part of each machine |
| Readings | `serial,date,hours` | each reading of an hour meter |
| Claims | `serial,date,part,hours` | each claim |

The claims may also have a column `withdrawn`, which is empty or holds the date of the withdrawal. Sample files don't have it.

Rows and columns come in any order, and other columns are ignored. Dates look like 2025-10-31, and hours are whole numbers up to 99,999. A serial is a number after letters that all serials share, and is shown as written. Serials may have gaps and needn't follow build dates. A run goes by their numbers.

The months run from the first build to the latest date in any file, even a withdrawn claim's or its withdrawal's. The page opens on the last month and the first part named. A download is named like `inspect-own-rotor-bearing-2025-10.csv`.

**Records are never sent or stored.** The address says just `fleet=own`. Opened afresh, that link asks for the files and shows no verdict.

Nothing is opened, and the page keeps what it showed, if there is:

- a missing column, an empty or unreadable value, or no machine;
- a row with more values than its header, even if the extra ones are empty (a wholly empty row is ignored);
- a machine with two build dates or crops, or with a part missing or repeated;
- two serials with one number, or one part's lot with two suppliers;
- a reading or claim for an unknown machine or part, or dated before the build;
- a reading below that machine's on an earlier date, or a claim at no hours;
- a withdrawal that isn't a date, or is dated before its claim (a withdrawn row is also checked like any other);
- more than 5,000 machines, 12 parts, 8 crops or 60 months.

The page says how many problems it found, and gives the first twenty by file, line and reason.

The ticket left these open:

- A spreadsheet's CSV may have commas, semicolons or tabs, and any line endings. A file that isn't UTF-8 or UTF-16 is read as Windows-1252. Empty rows, spaces around a value and the case of a header are ignored. Names and serials otherwise have to match exactly.
- Hours are in digits alone, so `1,200` is refused. A row may leave off its last values.
- A serial's letters may be none at all, and its number has to fit in 63 bits.
- Readings of one date may differ, and the highest counts.
- A limit that's passed is one problem. If the builds can't be read through, the other files aren't checked for unknown machines or parts.
- Opening records starts the filters, the list and the replay afresh. "Try another fleet" forgets them.
- In the large chart, machines stand side by side, so a gap in the serials takes no room.
- Lots have no limit, so the charts draw at most 100 of them in 8 rows, and 12 curves, and say how many are left out. The blamed lot is always drawn, and the table has every lot in the run, in pages.

## The rules

1. **A machine contributes only the hours that it has reached.** A part counts until it fails, and an unused one counts for nothing. With no hours there's no rate, which isn't shown as a rate of zero.
2. **Claims in the run and outside it add up exactly,** in the verdict and under any filter.
3. **No batch is named on fewer than 10 failures.** That goes for a run, and again for a lot within it.
4. **Every claim dated by the month shown is in the run, outside it, waiting, a repeat or withdrawn, exactly once.**
5. **No later row or withdrawal changes a month's verdict.**
6. **A made-up fleet's sample files give its own verdicts, figures and lists,** in every month.

Meters are read irregularly, and claims arrive late:

- A meter shows its highest reading dated by the month's end, or zero. Hours are never guessed or taken from a claim. The sidebar says how many of the machines built by then have no reading.
- Such a machine may well have worked, so the list, the large chart and its record say "No reading yet", and keep "Not used yet" for a meter that was read at zero. The text above the list counts the two kinds apart. Both have zero hours in every figure and in the download.
- **A reading that has the date of any claim on its machine counts as no reading,** whatever the claim's part, and even if it's withdrawn. Otherwise failed machines would have newer readings than sound ones. It's still checked like any other, and the claim waits for another reading. The date of a withdrawal doesn't matter here.
- A claim is unknown before the month of its date. It counts once a reading has also reached its hours, and the calendar puts it in the first such reading's month, even if that's before its date.
- Until then it's waiting. Its part counts as working, but its machine is off that part's list, and its record shows the claim.
- Only the first claim on a machine's part is used, by date and then fewest hours. The others are repeats.
- The verdict says how many claims are waiting, how many are repeats and how many are withdrawn, and leaves out a zero. While any wait, it never says that nothing has failed.

The warranty desk withdraws a claim if the part was sound or the hours were mistyped:

- A withdrawn claim isn't a failure, waiting or a repeat. The first of the part's other claims is used. If there's none, the part counts as working, and its machine can be on the list.
- **A withdrawal is unknown before the month of its date.** The ticket doesn't say so, but rule 5 does. A claim of July that's withdrawn in September still counts in August, so a lot that it helped to name then is said to have dropped out.
- A machine's record gives each withdrawn claim under its part. The ticket's "by date" is taken as the withdrawal's, since that's the date that's shown. Ties go by the claim's date, and then by fewest hours.

The brief left these open:

- A claim is the failure of a factory-fitted part. Its replacement isn't followed.
- Expected failures come from the whole fleet's rate in the same crop and the same 100-hour band, however late. Only the chart of hours and its filter put all hours after 1,100 together.
- A run's excess also has to pass the square root of five times all the part's failures. By Kuiper's test, chance does that about once in 500 looks. Looking at every part in every month gives chance more tries.
- A lot has to be four standard deviations above its fair share of the run's failures. Otherwise the run is named and no lot is.
- A lot's neighbors are the run's machines with other lots whose serial numbers are between the first of its machines that has worked and the last. If they have over twice their expected failures, the assembly line may be at fault, so the lot has to be four standard deviations above its share among them too. Of several lots that pass, the one that's the most standard deviations above its share of the run is named. It needn't have the highest failure rate. The text above the table of lots says that each of the others also stands out, in order of their codes as text, which changes no badge or list.
- Filters never change the search, the lots or the list, so trying filters can't make a batch appear or hide a machine.
- Unless the engineer narrows it, the list and its download have every machine with the named lot that's been built and has no claim on the part, once, and none that has one. A withdrawn claim is no claim here. The heading counts those that are outside the run too. Turning the list's switch off leaves them out. The counts in the text above the list cover the whole list, as the switch sets it, before any search or filter.
- The list keeps its own search, filters, page and switch as the month changes. It starts afresh, with the switch on, for another part or fleet, or after a month with no run.
- Each month is judged afresh. If an earlier month named a lot that isn't named now, the verdict gives the latest such month and its lot, even when another lot is named or no run is. That line changes no headline, badge, figure or list.
- Nothing that the verdict says depends on a later month's records, or on which months were looked at before.
- A bad batch raises the fleet's own rates, so the search errs toward silence, most of all when the batch makes up much of one crop.

## What's proved

These hold for any records, whenever the calculation finishes. They share three gaps:

- The proofs start once the files have been read. That every row, date and hour is read rightly is only tested.
- They stop at the figures. What the page draws, says and downloads is only tested.
- They show that the rules are followed, and not that a named run or lot is really bad.

Below, an unused machine is one with zero hours, which includes one that has no reading yet.

- **Records.** A fleet is accepted just when its serial numbers rise, each machine has as many parts as the fleet and one of its crops, and none has hours or a claim before its build month. A meter shows the highest of its readings up to each month, or zero.
- **Claims.** A claim is unknown before its own month. The one that's used is the part's first that hasn't been withdrawn by then, by date and then fewest hours. It's a failure if the meter has reached its hours, and is waiting if not. The claims in the run, outside it, waiting, repeated and withdrawn add up to all that are dated by the month.
- **Withdrawals.** From the month of a withdrawal, the part is counted as if that claim had never been made.
- **Hours.** A part counts for the hours at which it failed, or else for its machine's meter reading. It has its machine's crop and build month, and its own lot. Every machine that's been built by the month is counted, and no other.
- **Bands of hours.** Each hour and each failure is judged in its own 100-hour band, however late. If every failure came 100 hours or more beyond a part's age, none is expected of it. In the chart, each hour and each failure is in just one bar.
- **Expected failures.** The failures in each crop and band are shared out by the hours that were worked there. Over the fleet they add up to the real failures, but for rounding. For each machine, that loses at most 12 millionths of a failure, and a trillionth for each band that the oldest part has reached. An unused machine has no excess, and doesn't change the rates that others are judged by.
- **The run.** No consecutive machines have a greater excess of failures over those expected. A named run begins and ends with a failure, and its figures are those of the serial numbers that it names. Claims, machines, hours and expected failures inside and outside it add up to the whole.
- **The verdict.** It's "too few" just when the stretch with the greatest excess has under 10 failures, however many the fleet has. Otherwise the run is named if its excess passes the square root of five times all the part's failures, and has "too little excess" if it doesn't.
- **The lots.** Each lot in the run is compared once, and no other is. Its figures inside and outside the run are those of its own machines, and the lots add up to the run.
- **The blame.** A lot is named just when one has 10 failures in the run and passes the two tests under "The rules", of its share and of its neighbors. The named lot is one that passes. It has done worse than the run as a whole, so a lot that's alone in the run is never named. Leaving out the unused machines doesn't change which of a run's lots pass. If several pass, the one with the top score is named. That the score is the number of standard deviations is only tested. The lots that also stand out are just the others that pass, in order of their codes.
- **A lot that has dropped out.** One is found just when an earlier month named a lot that isn't named now, and it's the lot of the latest such month. It's never a lot that's named now, or that has been named since the month that's given.
- **Later records.** Nothing that's built, read, claimed or withdrawn after a month changes that month's verdict. That covers its figures, its run, its named and dropped lots, and the claims that aren't counted.
- **The charts.** Each bar of build date, hours and crop has just the hours and claims that it and the other filters pick, split between the run and the rest. In each of those charts, and in the calendar, the picked bars add up to the same whole. The calendar has each hour and failure in the month of the first reading that reached it, so a month in which no meter moves has none.
- **The failure curves.** Each failure is set against just the parts that reached its age, and each step follows Kaplan and Meier's formula. A curve has every failure up to the last age that five parts have reached, ends there, and stays between 0 and 100%.
- **The list.** It has each machine in the run whose part has no claim by that month, or only withdrawn ones. With the switch on, it also has such machines with the named lot outside the run. It has no others, and none twice.

## What's checked as it runs

A meter never runs backward, a part's claims are in order, and none is at no hours or is withdrawn before its own month. A filter's ranges have to be in order. These are conditions on types, which are checked where such a value is made.

The compiler refuses any code that makes a request, loads from an address or uses the browser's storage (package.stet). That the address has nothing from opened records is only tested.

## What's only tested

- What the page draws, and that it gives the rules the right part, month, run and lot. Page tests read back its figures, rates, bars, dots, curves and downloads, and compare them with a slow working that goes an hour at a time (site/src/test_helpers/by_hand.tests).
- Reading the files: each kind of problem, with its line, each limit, and a stray separator at every place in a row. Drawn records, with withdrawals, are compared in every month with a plain working from their rows (site/src/records/model.tests).
- That a reading on a claim's date changes nothing in the opened fleet (model.tests), and that drawn fleets with no bad batch get no run when they're read yearly and at each claim, or wear out late (sound_fleets.tests).
- The words of "Not counted", the withdrawn claims in a machine's record and their order, which machines say "No reading yet", and what a record says of its last reading.
- That the sample files of four fleets open as the very same machines, and that fleet 12's knife drive then has the same page in every month.
- That the largest records open, even with a withdrawn claim on every part, and that the page has room for them. In Chromium they took under 3 s to open, 0.1 to 0.3 s for a change of month, and up to 1.5 s for a change of part. No test holds it to those times.
- That the page calls a lot the cause only when it's named, that it mentions the others that stand out, that no verdict puts failures down to chance, that the list's search finds whatever a row shows, that no two curves look alike, that the tables fit, and that the keys reach every machine and bar.
- That the list and the lots follow the month, while a search, a filter, a later page or the switch for the whole lot is set.
- That the list starts with the whole lot, that its heading and the text above it count it, and that a download's name is enough to get the same file again.
- That picking a month pauses a replay, and that a link, the slider and a replay give a month the same verdict, with the same line about a lot that has dropped out.
- That adding unused machines changes neither a whole curve, a verdict nor the lot that's named, and that a tie between runs goes to the earlier one.
- That chance names a run less than once in 500 looks. It named 3 in 10,000 sets of random failures.
- How well the search does, on fleets 1 to 100 in every month:
  - It names 198 of the 200 planted lots, 106 of them in the second year and 92 in the third. By the last month it has named every fault of the line.
  - In no month does it blame an innocent lot, name a run with no failure from the planted batch, or take a hard crop or old age for a batch.
  - When a lot is first named, the list has all of the machines on which that lot fails later. With the switch off, it has 89% of them.
  - Six of the lots drop out again for a while, since each month is judged afresh.

It's a statistical test, and on other fleets it's now and then wrong. A one-off survey of fleets 1 to 9,999 in every month missed 113 of 19,998 lots, blamed 13 innocent lots, and named 26 runs on parts that had no bad batch.

## Limits

The 3 in 100 is from the tests above, and the other counts are from that survey. They're all for made-up fleets.

- **An innocent lot is named in about 1 fleet in 800,** as at `/?fleet=541&part=knife&month=21`. A good record outside the run doesn't clear a lot, since that would name hundreds of real lots late. So read that record before going to the supplier.
- **A named lot can drop out for a while,** as about 3 in 100 do. The verdict says so, but the list no longer has that lot's machines outside the run.
- **Ten failures can make a run out of little.** In some month of 275 fleets, six damaged machines and a few ordinary failures end up as one, typically of 200 machines, as at `/?fleet=58&part=injector`.
- **Too little excess doesn't clear a part.** The excess that's needed grows with all the part's failures, so a small batch can hide among them, even if every part in it has failed. So can a lot that's spread through the fleet, since lots are only compared within a run.
- **A second bad batch on one part gets no warning unless its lot stands out in the same run,** since one run and one lot are named for each part. Even then, its machines outside the run aren't listed. No made-up fleet has one.
- **A reading that's taken for a claim on another date can still mislead,** since only its date gives it away. Failed machines then have newer readings than sound ones, which can make a run out of nothing.
- **A routine reading on a claim's date is lost,** for all of that machine's parts. If it's the machine's latest, the claim may be left waiting.
- **A stray comma goes unnoticed in a row that also leaves off its last column,** since the row then has no more values than its header.
- **A mistyped claim waits until it's withdrawn.** If a part's first claim has more hours than its meter ever shows, a corrected one with a later date is a repeat until then.
- **A batch that's all of one crop's machines is never named,** since a run is judged by the whole fleet's rates.

## The code

In site/src, rules/ has the analysis and its claims, rules/proofs/ has the lemmas behind them, made_up/ invents the fleets, records/ reads and checks the files, and views/ draws the page.

The page uses Stet's look, data table, range slider, list keys, dialogs, file buttons and drop zones, tooltips and icons. Stet has no part for charts, so those are drawn here. extra/zoomable isn't used for the large chart, since it would enlarge the labels and both axes, where only the serial numbers should spread out. widgets/tabs isn't used for the parts, since they're also the bars of a chart. The queue in uploads isn't used, since nothing is sent.
