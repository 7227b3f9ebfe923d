# Reviews

## 9 January 2027, of e0f437e

**No bug was found.**

### What was tried

All of it was on the built page, in Chromium.

- 1,287 drawn commutes, with spells, one-way days, month ends, blank prices, held tickets and
  amounts, against a solver written for this review. Every total, comparison, day to hand in and
  amount given up agreed, and buying just what the calendar says cost the total.
- On 429 of those, putting a tipping point and the one extra day on the calendar, where the page
  named them. Each gave the answer that was promised.
- Odd numbers (full-width, through an IME, 23 digits), impossible and half-typed dates, the first and
  last start dates, and the highest prices.
- Double clicks on Save and Remove, Undo, two tabs, full storage, a price changed while the slider is
  at its end, two downloads of the reminders, and a phone's width.
- A year with bundles of 11 to 100 rides, with and without a held 6-month pass, up to 732 trips. The
  answer came within a second, and the slowest what-ifs took 16 seconds.

### For the owner to decide

Each of these follows README.md or a ticket, but could cost or mislead her. They use the example's
prices, stay home on national holidays and have no spells.

1. **With an amount, she can still be told to hand in her pass to save ¥1.** Monday, Tuesday and
   Thursday, 4 months from 1 April 2027, with a 3-month pass from that day, paid ¥35,741, and an
   amount of 3,000. She's told to hand it in and buy 12 tickets, for ¥10,559. Keeping it takes 4
   tickets and ¥10,560, which the page doesn't show. The amount is only weighed against always
   renewing. Should it be weighed against keeping the pass too?
2. **Her amount is ignored where renewing costs more than singles.** This is README.md's open
   question, and it comes up at ordinary prices. Monday, Tuesday and Thursday, for June 2027, at
   3,000: she's told to buy 2 bundles and 4 singles, "¥2,880 less than always renewing". The ticket
   would have her renew, and SPEC.md forbids it.
3. **A pass that she has renewed early isn't counted, so she's told to buy it again.** Monday to
   Friday, 6 months from 1 April 2027, with a 6-month pass from 2 April. The form says "Not counted",
   but the answer doesn't, and the reminder is "Buy 6-month pass" on 1 April, for ¥77,760.
4. **Importing the reminders again leaves the old plan's behind.** Monday to Thursday, 6 months from
   1 May 2027. The file has seven reminders with the amount blank, and one at 721, which replaces just
   that of 6 May. Her calendar would still say to buy a bundle and two 1-month passes, ¥33,600 in all,
   during her 6-month pass. Only README.md warns of it.
5. **The count of extra trips can be far too comforting.** Monday, Tuesday and Thursday, 12 months
   from 1 April 2027, is told 52 extra trips, and that no one day would change the answer. Six trips
   do, on 12, 14 and 19 May. Groups of days aren't searched.
6. **Held rides aren't used up when the start moves.** Tuesday and Thursday, for April 2027, with 9
   rides left in a bundle from 10 March. The plan uses all nine. Move the start to 1 May and it uses
   them again, for a total of ¥2,400 in place of ¥6,240. The form does show the new date.
7. **"Cheapest ¥0" can hide a large refund.** Tuesday and Thursday, 4 months from 10 May 2027, with a
   6-month pass from 1 April, paid ¥77,760. It's "Keep your pass", as the pass outlasts the period,
   and a line below says to plan further. At 5 months it's "Hand in your pass on 31 May", −¥16,100.
8. **"Keep renewing" can stand above "Leave a gap".** Monday to Friday, 6 months from 1 May 2027, with
   a 1-month pass from 2 April. The answer says "No gap in your passes would save you anything", and
   the calendar says "Leave a gap, and renew on 6 May". Both cost the same within the period.

## 9 January 2027, a second review, of 1eefaa0

**One small bug was found, in the calendar. No plan or total was wrong for the days that were saved.**

### The bug

**The calendar moves under the pointer, so clicking a day again changes another day.**

- **Input.** Make a first visit in January 2027, in a window of 1920 × 1080. Click the number of Wed
  10 February. Wait a moment, and click again without moving the mouse, to take the trip back.
- **The right answer** is ¥135,120 for 346 trips, as before. A click adds or removes that day's trip,
  and she hasn't pointed at any other day.
- **What the page did.** The first click moved the calendar down by 24 pixels, and the second added a
  round trip on 3 February. Both days were saved, for ¥137,040 and 350 trips. A quick double click
  left 10 February added, for ¥136,080.
- **Where it shows.** The same happened at 1366 × 768, and with two taps at 390 × 800. It was only seen
  on the first day that she changes, with the top of the calendar in view, and other fonts may alter
  it. The stray day is marked, and Undo takes it back.

### What was tried

All of it was on the built page, in Chromium, and where the first review hadn't looked.

- 1,836 drawn steps with the mouse and keys, through every form, the calendar, the slider, Undo and
  Redo. Undo and Redo always gave the right commute. At 458 points the page was compared with a fresh
  one that had loaded the same save, and nothing on it was out of date.
- Commutes saved by builds of 48bd0b5, df2b229 and fe1cbfd. Each kept its headline and total.
- Printing on A4, in light and dark mode. It's readable, though a page break can cut the chart in two.
- Blocked storage, Back after another tab has saved, three time zones at the turn of a month, an edit
  after sorting both tables, long and odd names for spells, and years of two or five digits.
- 667 drawn years with passes and bundles at close prices, in search of a slow one. A click took at
  most 0.2 seconds. Two of the slowest, with a held pass added, had their what-ifs within 15 seconds.

Other browsers, a screen reader, a browser's translation into Japanese, a real calendar app and an
official list of holidays are still untried.

### For the owner to decide

No rule forbids these, but each could cost or mislead her. They use the example's prices, stay home on
national holidays and have no spells, unless they say otherwise.

1. **The example's bundle can decide her answer, unmarked.** On a first visit in January 2027, remove
   the made-up spells, and enter a ¥990 single and passes at ¥23,000, ¥65,550 and ¥124,200. The
   "Example" stamp has gone, but its ¥4,800 bundle stays. She's told "Don’t buy a pass", ¥128,760.
   With no bundle on sale it's "Keep renewing a 6-month pass", ¥248,400. Should the example's prices
   be marked as made up, as its spells are?
2. **She can be promised a refund on a day that has passed.** On 9 January 2027, plan Tuesday and
   Thursday for 6 months from 1 October 2026, with a 6-month pass from that day, paid ¥77,760. It's
   "Hand in your pass on 31 Oct 2026, for ¥63,140 back", with no warning. The most that she can still
   get is ¥22,100, on 31 January. Should the page say when the plan starts in the past?
3. **The day to hand in can be missed by starting next month,** as the example does. On the same day,
   with the same pass and week, plan 2 months from 1 February. It's "Keep your pass", ¥0. Planned for
   3 months from today, it's "Hand in your pass on 31 Jan 2027", −¥6,260. Nothing suggests trying that.
4. **After a reload, "Try it on the calendar" can't be taken back by itself.** Monday, Tuesday and
   Thursday, 6 months from 1 April 2027, with 9 April added and 10 May cleared by hand. Try the 18
   extra trips, and reload. Undo is off, and the nine trial days look just like her own two. "Reset 11
   days" removes hers as well.
5. **A spell that's edited in two tabs becomes two spells.** Open time off from 2 to 31 August in both.
   Rename it in one, and then end it on 6 August in the other. Both versions are listed, so she's still
   away for all of August.
6. **Two things are hard to see.** In high-contrast mode the calendar loses its dots and its passes'
   colors, and the timelines are nearly blank, though the notes stay. And with the page scrolled down,
   Shift+Tab can put the focus on a price that's hidden behind the top bar.
