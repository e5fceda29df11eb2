# Finding the Bad Batch

A warranty dashboard for a made-up maker of combine harvesters. Harvesters stand idle for months and then work day and night, so the page sets failures against working hours. For each part it finds the run of serial numbers with the greatest excess of failures, compares the supplier lots that were fitted there, and lists the machines that haven't failed yet.

It runs in the browser, with no server. It's written in Stet, whose pages are experimental, and has been tried only in Chromium.

    stet run --watch    # serves it at http://127.0.0.1:8080, and needs Node 22.15 or later
    stet prove --thorough
    stet test --thorough --scripts

## Using it

- **Pick a part** to see its verdict. In the large chart each machine is a stalk as tall as its hours, and each failure is a dot. Click one for the machine's record.
- **Filter** by build date, hours worked or crop, and the other charts follow.
- **Replay** the three years to watch the evidence come in, or drag the slider to any month.
- **Download** the machines to inspect. The file follows the table's search and filters.
- **Try another fleet,** and ask what was planted in it. Each has two bad lots, a fault of the assembly line, a handful of damaged parts, a hard crop and a part that just wears out.

The address holds the fleet, the part and the month, so a link shows the same finding.

## The rules

1. **A machine contributes only the hours that it has reached.** A part counts until it fails, and an unused one counts for nothing. With no hours there's no rate, which isn't shown as a rate of zero.
2. **Claims in the run and outside it add up exactly,** in the verdict and under any filter.
3. **No batch is named on fewer than 10 failures.** That goes for a run, and again for a lot within it.

The brief left these open:

- A claim is the failure of a factory-fitted part. Its replacement isn't followed, so a machine has at most one claim on each part.
- Expected failures come from the whole fleet's rate in the same crop and the same 100-hour band. The last band takes all hours after 1,100.
- A run's excess also has to pass the square root of five times all the part's failures. By Kuiper's test, chance does that about once in 500 looks. Looking at every part in every month gives chance more tries.
- A lot has to be four standard deviations above its fair share of the run's failures. Otherwise the run is named and no lot is.
- A lot's neighbors are the run's machines with other lots that were built between its first machine and its last. If they have over twice their expected failures, the assembly line may be at fault, so the lot has to be four standard deviations above its share among them too. Of several lots that pass, the one that's furthest above its share of the run is named.
- Filters never change the search, the lots or the list, so trying filters can't make a batch appear or hide a machine.
- A bad batch raises the fleet's own rates, so the search errs toward silence, most of all when the batch makes up much of one crop.

## What's proved

These hold for any records, whenever the calculation finishes.

- A part's hours are its machine's meter reading for that month, or the hours at which it failed if the meter has reached those. Every machine that's been built by then is counted, and no other.
- An unused machine has no excess, and adds no hours or failures to the rates that others are judged by.
- No consecutive machines have a greater excess than the run, and the run's figures are those of the serial numbers that it names. Working out the expected failures from the rates is only tested.
- Claims, machines and hours inside and outside the run add up to the whole. Under a filter, claims inside and outside add up to those that the filter picks.
- A named run has at least 10 failures, and a named lot has at least 10 in that run. The worst stretch is always named if it has 10 and passes the test of chance. That test's arithmetic, and which lot gets the blame, are only tested.
- Each lot in the run is compared once, with its own count of failures.
- The list has every machine in the run that hasn't failed, and none that has. Putting it in the table and the file is only tested.

## What's only tested

- What the page draws. Page tests read back its figures, bars, dots, curves and downloads, and compare them with a slow working that goes an hour at a time (site/src/by_hand.tests).
- That each chart's bars add up to the same whole, and the lots add up to the run.
- The failure curves, and that adding unused machines changes neither a curve nor a verdict.
- How well the search does. On fleets 1 to 100 at the last month, it names 198 of the 200 planted lots and every fault of the line. It blames no innocent lot, and takes no hard crop or old age for a batch. It's a statistical test, and on other fleets it's now and then wrong.

## The code

In site/src, rules/ has the analysis and its claims, made_up/ invents the fleets, and views/ draws the page.

The page uses Stet's look, data table, range slider, dialogs, tooltips and icons. Stet has no part for charts, so those are drawn here. extra/zoomable isn't used for the large chart, since it would enlarge the labels and both axes, where only the serial numbers should spread out. widgets/tabs isn't used for the parts, since they're also the bars of a chart.
