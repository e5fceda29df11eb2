# Finding the Bad Batch

This page helps a quality engineer find out which combine harvesters were built with a bad part. Harvesters stand idle for months and then work day and night, so the page sets warranty claims against working hours. For each part, it finds the *run* of consecutive serial numbers with the greatest excess of failures, compares the supplier lots that were fitted there, and lists the machines to inspect.

It runs in the browser, with no server, on made-up fleets or on your own records. It's written in Stet, whose pages are experimental, and it has been tried only in Chromium.

## Find a bad batch

You need `stet` and Node 22.15 or later. Start the page from this folder:

    stet run --watch

1. Go to http://127.0.0.1:8080, which shows made-up fleet 1.
2. Press **Sample files** in the sidebar, and let the browser download three files. They stand in for your own records.
3. Press **Open records**. Choose `fleet-1-builds.csv` for **Builds**, `fleet-1-readings.csv` for **Readings** and `fleet-1-claims.csv` for **Claims**, and press **Open**.
4. The sidebar marks three parts as suspect. Pick **Feeder chain**, and you get this verdict:

   > **Teslow’s lot TE-03 is the bad batch**
   >
   > Machines H4389 to H4607 have had 61 failures, where hours and crops would explain 20.5. Lot TE-03 accounts for 52 of them.

5. Scroll down to "158 machines in the run haven’t failed yet", and press **Download CSV**. You get those machines in `inspect-own-feeder-chain-2026-12.csv`, which begins:

       serial,built,crop,lot,hours,concern
       H4411,2024-11-08,Wheat,TE-03,424,Bad lot

## Look further

- In the large chart, each machine is a stalk as tall as its hours, and each failure is a dot. Click one for the machine's record. Left and Right go from failure to failure, Up and Down go from machine to machine, and Enter opens one.
- Filter by build date, hours worked or crop, and the other charts follow. Rest on a bar for its figures, or reach it with Tab and the arrow keys.
- Press **Replay** to watch the evidence come in. Dragging its slider, or picking a month under "By month of claim", pauses it there.
- Press **Try another fleet**, and then **What was planted?** Each made-up fleet has two bad lots, a fault of the assembly line, a handful of damaged parts, a hard crop and a part that just wears out. Its address holds only the fleet, the part and the month, so a link shows the same finding.

## Your own records

| File | Columns | It has a row for |
|-|-|-|
| Builds | `serial,built,crop,part,supplier,lot` | each part of each machine |
| Readings | `serial,date,hours` | each reading of an hour meter |
| Claims | `serial,date,part,hours` | each claim |

The claims may also have a column `withdrawn`, which is empty or holds the date on which the claim was taken back. Sample files don't have it. They give their own fleet's verdicts, figures and lists in every month.

- Rows and columns may come in any order, and a row may leave off its last values. Other columns, empty rows, spaces around a value and the case of a header are ignored. Names and serials otherwise have to match exactly.
- A file may have commas, semicolons or tabs, and any line endings. If it isn't UTF-8 or UTF-16, it's read as Windows-1252.
- Dates look like 2025-10-31. Hours are whole numbers up to 99,999, in digits alone.
- A serial is a number of up to 63 bits, after any letters that all the serials share. It's shown as written, and ordered by its number. Serials may have gaps, and needn't follow build dates.
- The months run from the first build to the latest date in any file, even a withdrawn claim's or its withdrawal's.

Nothing is opened, and the page keeps what it showed, if there is:

- a missing or doubled column, an empty or unreadable value, or no machine;
- a row with more values than its header, even if the extra ones are empty;
- a machine with two build dates or crops, or with a part missing or repeated;
- two serials with one number, or one part's lot with two suppliers;
- a reading or claim for an unknown machine or part, or dated before the build;
- a reading below that machine's on an earlier date, or a claim at no hours;
- a withdrawal that's dated before its claim;
- more than 5,000 machines, 12 parts, 8 crops or 60 months, each of which is one problem.

Every row is checked, even one that won't be counted. The page says how many problems it found, and gives the first twenty by file, line and reason. If the builds can't be read through, the other files aren't checked for unknown machines or parts.

Records open on their last month and their first part, and the filters, the list and the replay start afresh. **They're never sent or stored.** The address says just `fleet=own`, which asks for the files again when it's opened afresh. "Try another fleet" forgets them.

## The rules

### Months

Each month is judged afresh. Its verdict doesn't depend on any later build, reading, claim or withdrawal, or on which months were looked at before.

If an earlier month named a lot that isn't named now, the verdict gives the latest such month and its lot, whatever is named now. That line changes no headline, badge, figure or list.

### Hours

- A machine contributes only the hours that it has reached, and a part counts until it fails. With no hours there's no rate, which isn't shown as a rate of zero.
- A meter shows its highest reading dated by the month's end, even if one day's readings differ. Hours are never guessed or taken from a claim.
- A reading that has the date of any claim on its machine counts as no reading, whatever the part, and even if the claim is withdrawn. Otherwise failed machines would have newer readings than sound ones. The date of a withdrawal doesn't matter here.
- A machine with no reading has zero hours in every figure and in the download, but it may well have worked. So the list, the large chart and its record say "No reading yet", and keep "Not used yet" for a meter that was read at zero. For your own records, the sidebar counts the built machines that have no reading.

### Claims

A claim is the failure of a factory-fitted part, whose replacement isn't followed. It's unknown before the month of its date. From then on, it's just one of these:

- It's **withdrawn** from the month of its withdrawal, and its part then fares as if it had never been made. The machine's record gives such claims by the date of withdrawal, then by their own date, and then by fewest hours.
- It's a **repeat** if it isn't the first of its part's remaining claims, by date and then by fewest hours.
- It's **waiting** if it's the first, but no reading has reached its hours. Its part counts as working, and the machine's record shows the claim.
- Otherwise it's a **failure**. The calendar puts it in the month of the first reading that reached it, even if that's before its date.

Failures in the run and outside it add up exactly, in the verdict and under any filter. The verdict also counts the other three kinds, leaving out a zero. While any claim waits, it never says that nothing has failed.

### The run

- The failures to expect come from the whole fleet's rate in the same crop and the same 100-hour band of age, however late.
- The search takes the consecutive machines whose failures most exceed those expected, or the earlier ones in an exact tie. They begin and end with a failure.
- They're named as a run only if they have at least 10 failures, and their excess passes the square root of five times all the part's failures. By Kuiper's test, chance does that about once in 500 looks. Otherwise the verdict says that they have too few failures or too little excess.

### The lots

A lot is named only if it passes these three tests. If none does, the run is named alone.

1. It has at least 10 failures in the run.
2. It's four standard deviations above its fair share of the run's failures.
3. If its neighbors have over twice their expected failures, the assembly line may be at fault, so it's that far above its share among them too. Its neighbors are the run's machines with other lots, between the first and the last of its own that have worked.

Of several that pass, the one that's the most standard deviations above its share of the run is named, though it needn't have the highest failure rate. The others are said to stand out too, in order of their codes as text, which changes no badge or list.

### The list

- The list has each built machine that's in the run or has the named lot, once, unless its part has a failure or a waiting claim. A switch leaves out those outside the run.
- The heading and the text above the list count all of it, as the switch sets it, before any search or filter. Machines that have never worked are counted apart from those with no reading.
- The list keeps its own search, filters, page and switch as the month changes. It starts afresh, with the switch on, for another part or fleet, or after a month with no run.
- The download follows that search and those filters. It's named for the fleet, the part and the month, as in `inspect-fleet-12-knife-2025-10.csv`.

### The charts

- The charts' filters never change the search, the lots or the list, so they can't make a batch appear or hide a machine.
- The chart of hours and its filter put all hours after 1,100 together. In the large chart, a gap in the serials takes no room.
- The charts draw at most 100 lots in 8 rows, and 12 curves, and say how many are left out. The named lot is always drawn, and the table has every lot in the run.

## Limits

**The verdict can be wrong.** The counts here are from made-up fleets. A one-off survey of fleets 1 to 9,999, in every month, missed 113 of 19,998 bad lots and named 26 runs on parts with no bad batch.

- An innocent lot is named in about 1 fleet in 800, as at `/?fleet=541&part=knife&month=21`. A good record outside the run doesn't clear a lot, so read that record before going to the supplier.
- Looking at every part in every month gives chance more tries. In 275 of those fleets, six damaged machines and a few ordinary failures made a run at some time, typically of 200 machines, as at `/?fleet=58&part=injector`.
- Expected failures are rounded down to millionths, so rounding may decide a tie between stretches. If machines are all alike and exactly every tenth fails, the longest stretch wins.
- A reading that's taken for a claim, but on another date, can make a run out of nothing.

**It can miss a bad batch.** Such a batch raises the fleet's own rates, so the search errs toward silence. One that's all of a crop's machines is never named.

- "Too little excess" doesn't clear a part. A small batch can hide among many ordinary failures, and so can a lot that's spread through the fleet.
- A part that fails alike on every machine can get "Too few failures".
- A lot that's alone in its run is never named, and two bad lots in a row can be put down to the assembly line.
- Only one run and one lot are named for each part. A second bad lot gets no warning unless it stands out in the same run, and its machines outside the run aren't listed.
- About 3 named lots in 100 drop out for a while, and a lot that's still failing drops out when a worse one is named. The verdict says so, but the list loses that lot's machines outside the run.

**Some faults in the records go unnoticed.**

- A column such as `Withdrawn on` is ignored, and a withdrawal must be on its claim's own row.
- `7b` and `7B` are two lots.
- Stray quotes can swallow rows. A stray comma isn't seen in a row that also leaves off its last column.
- A file that's cut short can be accepted, and so can the claims given as the readings.
- Of the two kinds of UTF-16, only little-endian is read.
- A claim with too many hours waits until it's withdrawn, and a later correction is a repeat until then.
- A routine reading on a claim's date is lost for all of that machine's parts, which may leave the claim waiting.
- An old reading of zero counts as never having worked.

**The download can differ from the records.** It puts an apostrophe before a serial or lot such as `007`.

## What's proved, and what's only tested

The proofs hold for any records, whenever the calculation finishes. They start once the files have been read, and stop at the figures. They show that the rules are followed, and not that a named lot is really bad.

These are proved:

- A meter shows its highest reading so far, and a part counts only for the hours that it has reached. An unused machine changes no rate, and doesn't change which of a run's lots pass.
- Each claim is counted once, as the kind that the rules say, and a withdrawn one is as if never made.
- Expected failures are shared out by the hours in each crop and band. They add up to the real failures, but for rounding, which loses at most 12 millionths for each machine and a trillionth for each of its fleet's bands.
- No consecutive machines have a greater excess than those that the search takes, and they're named just when they pass both tests. The figures inside and outside the run add up, and so do the lots'.
- A lot is named just when any passes the three tests, and it's the passing one with the top score.
- The lots that also stand out or have dropped out, and the machines to inspect, are just those that the rules say.
- No later record changes a month's verdict.
- Each bar has just the hours and failures that the filters pick, and each failure curve follows Kaplan and Meier's formula, for as long as five parts are left.

The compiler also refuses any code that makes a request or uses the browser's storage. That a meter never runs backward, and that a part's claims are in order, is checked wherever such a value is made.

These are only tested:

- The files are read and refused rightly, and a reading on a claim's date is dropped. Drawn records are compared in every month with a plain working from their rows.
- The page says, draws and downloads the right things, its controls work, and its address has nothing from opened records. Tests read it back, and compare it with a slow working that goes an hour at a time.
- The score that ranks the passing lots is their number of standard deviations, and exact ties between stretches are broken as the rules say.
- The search finds what was planted. In fleets 1 to 100 it names 198 of the 200 bad lots, and never an innocent one. Chance named a run in 3 of 10,000 sets of random failures.
- The largest records open, and the page has room for them. In Chromium they took under 3 seconds to open and under 1.5 seconds to change month or part, but no test holds them to that.

## The code

The program is in site/src.

| Folder | What it does |
|-|-|
| rules | It has the analysis and its claims. The lemmas behind them are in rules/proofs. |
| records | It reads the files' rows, checks them, and assembles a fleet. Start at reader.stet. |
| made_up | It invents the fleets, and writes their sample files. |
| views | It draws the page, which starts at app.stet. |
| test_helpers | It has the records that tests open, the helpers that read the page back, and the slow working. |

The tests of x.stet are in x.tests, so a page test is beside the view that it reads. One that follows a rule across several views is in views/dashboard.tests. A change has to pass these two commands:

    stet prove --thorough
    stet test --thorough --scripts

The page uses Stet's look, data table, range slider, list keys, dialogs, file buttons and drop zones, tooltips and icons. Stet has no part for charts, so those are drawn here. extra/zoomable isn't used, since it would enlarge the labels and both axes, where only the serial numbers should spread out. widgets/tabs isn't used for the parts, since they're also the bars of a chart. The queue in uploads isn't used, since nothing is sent.
