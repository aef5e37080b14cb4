# Notes

## Open questions about the spec
None.

## Rules that must always hold
1. A tray is verified only if every batch that went into it is, all the way back to slaughter.
2. A step is verified only if our certifier had approved that site for that activity on the day of
   the work, and hadn't suspended it.
3. Meat is verified only if it was slaughtered by a method that the register records and the shop
   accepts.
4. A missing record makes a tray unverified, and nothing worse. We never say that meat isn't halal.
5. A server that can't be reached never makes a tray verified, and isn't passed off as a gap in the
   supplier's records.
6. Every gap that the supplier could fill gets a question that names the batch, site or delivery.
7. A tray whose records are all in order is verified. With weights on, that takes weights that are
   known and that balance, in a run where no lookup of a delivery or a batch failed.
8. A tray is never verified if any batch that went into it states a method that the shop doesn't
   accept.
9. A tray is never verified before the day of its delivery.
10. A tray is outside the policy only on something that our certifier's register records.
11. With weights on, a tray is never verified if any batch that went into it made too much, or had too
    much taken from it.
12. Checking weights can turn VERIFIED into UNVERIFIED, and changes no other verdict.
13. Neither the order of the codes nor a repeated code changes a verdict.
14. With `--tray`, every tray with that label in the deliveries that were read gets its card, and no
    other tray does.
15. A run that doesn't find the tray never exits with 0.
16. With weights on or off, a tray is never verified if a batch that went into it has an unlisted source.
17. A field that counts as left out gives the same cards and questions as leaving it out.
18. An approval for another activity never changes a card.

## Other rules

### Verdicts
- A tray with both a gap and a breach of the policy is outside the policy, and its card shows both.
- Only the day of the work counts, so a later suspension changes nothing. An approval that had lapsed
  by that day is a gap and not a breach, since the register may only lack the renewal.
- A slaughter's method is judged only once the batch has a date and its site has an entry from our
  certifier. Until then the batch is unverified.
- A stated method is a gap, and its question names it, in two cases:
  - It's on a slaughter, and the register doesn't record it for that site and day, even if it's
    "stunned". Spelling is exact. But if the register has only methods that the shop refuses, the tray
    is outside the policy, and one question names both sides' methods.
  - It's on any other batch, and the shop doesn't accept it, whatever else is known of that batch. An
    accepted one there changes no verdict, and never stands in for the slaughter's own record.

### Deliveries and codes
- A delivery dated after today in Britain is a gap for each of its trays. They're still traced in full,
  each card says what's wrong, and one question names the delivery and lists them.
- A delivery that's unknown or has no trays gets one unverified card, whatever its date. One with no
  trays is asked only about its trays, even if it's dated in the future.
- A code that's given twice is traced once. A blank code, or a blank label after `--tray`, is a bad
  argument.
- Trays in different deliveries are different trays, even if they have the same label.
- A code that can't go in a web address, such as `..`, is a gap, and the supplier is asked for another.
  It doesn't make the totals incomplete, and with `--tray`, a delivery that has such a code keeps its
  card and its question.

### Lookups
- A 404, a 410 or a 200 with JSON is taken as the server's own word, though it may come from a gateway
  or a wrong path in SUPPLIER_URL or REGISTER_URL. A 200 that isn't JSON and doesn't start with `{`,
  such as a sign-in page or an empty reply, is a failed lookup.
- A register entry that can't be read counts as a failed lookup, and the supplier isn't asked.
- A connection that's lost after more than 10 seconds, while the server was answering our other
  lookups, doesn't use up a try.
- Redirects aren't followed, and nothing is kept between runs.

### Reading the records and the policy
- A record is unreadable as a whole if it has another's code, one of our fields twice or a period that
  ends before it starts, or if it's a delivery with one label on two trays. But a `kg` or a `used`
  that's given twice only counts as missing.
- An activity's spelling is exact, so an approval for "Slaughter" is for another activity. One whose
  activity is blank, or that's faulty in any other way, makes its entry unreadable.
- A blank is empty, or has only spaces of any kind, such as tabs and non-breaking ones.
- Unknown fields are ignored in a server's record, and refused in the policy.
- The tolerance is written with no point, so `2.0` is a bad policy, and so is `null`.

### Weights
- A weight goes by its value, so `10.3200` and `1.032e1` are both 10.32 kg.
- If an entry in `used` has a missing or faulty `kg`, what the batch used of that source is missing,
  though its other entries still count as taken. An entry that names no batch makes the whole list
  count as missing.
- An unlisted source with no weight gets only the question about its being unlisted. The batch isn't
  then judged on making too much.
- A batch whose record is absent isn't also asked for its weights.

### What's printed
- With weights on, "From" names each source once, and gives no figure where it's missing.
- With `--tray`, the question on too much taken lists all who took from the batch, even trays that
  aren't shown.
- A batch that a card names only as an unlisted source doesn't count as being on that card, so its
  failed lookup is reported on standard error.
- Control characters in a server's text are printed as U+FFFD.
