# Reviews

## 9 January 2027, of e0f437e

**No bug was found.**

### What was tried

All of it was on the built page, in Chromium.

- 1,287 drawn commutes, with spells, one-way days, month ends, blank prices, held tickets and
  amounts, against a solver written for this review. Every total, comparison, day to hand in and
  amount given up agreed, and buying just what the calendar says cost the total.
- On 429 of those, putting a tipping point and the one extra day on the calendar, where the page
  named them. Each gave the answer that was promised.
- Odd numbers (full-width, through an IME, 23 digits), impossible and half-typed dates, the first and
  last start dates, and the highest prices.
- Double clicks on Save and Remove, Undo, two tabs, full storage, a price changed while the slider is
  at its end, two downloads of the reminders, and a phone's width.
- A year with bundles of 11 to 100 rides, with and without a held 6-month pass, up to 732 trips. The
  answer came within a second, and the slowest what-ifs took 16 seconds.

### For the owner to decide

Each of these follows README.md or a ticket, but could cost or mislead her. They use the example's
prices, stay home on national holidays and have no spells.

1. **With an amount, she can still be told to hand in her pass to save ¥1.** Monday, Tuesday and
   Thursday, 4 months from 1 April 2027, with a 3-month pass from that day, paid ¥35,741, and an
   amount of 3,000. She's told to hand it in and buy 12 tickets, for ¥10,559. Keeping it takes 4
   tickets and ¥10,560, which the page doesn't show. The amount is only weighed against always
   renewing. Should it be weighed against keeping the pass too?
2. **Her amount is ignored where renewing costs more than singles.** This is README.md's open
   question, and it comes up at ordinary prices. Monday, Tuesday and Thursday, for June 2027, at
   3,000: she's told to buy 2 bundles and 4 singles, "¥2,880 less than always renewing". The ticket
   would have her renew, and SPEC.md forbids it.
3. **A pass that she has renewed early isn't counted, so she's told to buy it again.** Monday to
   Friday, 6 months from 1 April 2027, with a 6-month pass from 2 April. The form says "Not counted",
   but the answer doesn't, and the reminder is "Buy 6-month pass" on 1 April, for ¥77,760.
4. **Importing the reminders again leaves the old plan's behind.** Monday to Thursday, 6 months from
   1 May 2027. The file has seven reminders with the amount blank, and one at 721, which replaces just
   that of 6 May. Her calendar would still say to buy a bundle and two 1-month passes, ¥33,600 in all,
   during her 6-month pass. Only README.md warns of it.
5. **The count of extra trips can be far too comforting.** Monday, Tuesday and Thursday, 12 months
   from 1 April 2027, is told 52 extra trips, and that no one day would change the answer. Six trips
   do, on 12, 14 and 19 May. Groups of days aren't searched.
6. **Held rides aren't used up when the start moves.** Tuesday and Thursday, for April 2027, with 9
   rides left in a bundle from 10 March. The plan uses all nine. Move the start to 1 May and it uses
   them again, for a total of ¥2,400 in place of ¥6,240. The form does show the new date.
7. **"Cheapest ¥0" can hide a large refund.** Tuesday and Thursday, 4 months from 10 May 2027, with a
   6-month pass from 1 April, paid ¥77,760. It's "Keep your pass", as the pass outlasts the period,
   and a line below says to plan further. At 5 months it's "Hand in your pass on 31 May", −¥16,100.
8. **"Keep renewing" can stand above "Leave a gap".** Monday to Friday, 6 months from 1 May 2027, with
   a 1-month pass from 2 April. The answer says "No gap in your passes would save you anything", and
   the calendar says "Leave a gap, and renew on 6 May". Both cost the same within the period.
