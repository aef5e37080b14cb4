# Notes

## Open questions about the spec
None.

## Rules that must always hold
1. A tray is verified only if every batch that went into it is, all the way back to slaughter.
2. A step is verified only if our certifier had approved that site for that activity on the day of
   the work, and hadn't suspended it.
3. Meat is verified only if it was slaughtered by a method that the register records and the shop
   accepts.
4. A missing record makes a tray unverified, and nothing worse. We never say that meat isn't halal.
5. A server that can't be reached never makes a tray verified, and isn't passed off as a gap in the
   supplier's records.
6. Every gap that the supplier could fill gets a question that names the batch, site or delivery.
7. A tray whose records are all in order is verified. With weights on, that takes weights that are
   known and that balance, in a run where no lookup of a delivery or a batch failed.
8. A tray is never verified if any batch that went into it states a method that the shop doesn't
   accept.
9. A tray is never verified before the day of its delivery.
10. A tray is outside the policy only on something that our certifier's register records.
11. With weights on, a tray is never verified if any batch that went into it made too much, or had too
    much taken from it.
12. Checking weights can turn VERIFIED into UNVERIFIED, and changes no other verdict.
13. Neither the order of the codes nor a repeated code changes a verdict.
14. With `--tray`, every tray with that label in the deliveries that were read gets its card, and no
    other tray does.
15. A run that doesn't find the tray never exits with 0.
16. With weights on or off, a tray is never verified if a batch that went into it has an unlisted source.
17. A field that counts as left out gives the same cards and questions as leaving it out.
18. An approval for another activity never changes a card.

## Other rules
- A tray with both a gap and a breach of the policy is outside the policy, and its card shows both.
- Only the day of the work counts, so a later suspension changes nothing.
- A lapsed approval is a gap and not a breach, since the register may only lack the renewal.
- A slaughter's method is judged only once the batch has a date and its site has an entry from our
  certifier. Until then the batch is unverified.
- The supplier may say which of the methods that are recorded for a site and day was used.
- A slaughter's stated method that the register doesn't record for that site and day is a gap, even
  "stunned", and its question names it. Spelling is exact. But if the register has only methods that
  the shop refuses, the tray is outside the policy, and one question names both sides' methods.
- On a cutting, mixing or packing batch, a method that the shop doesn't accept is a gap, whatever else
  is known of that batch, and its question names the method. An accepted one changes no verdict, and
  never stands in for the slaughter's own record.
- A batch can't be dated before a source, after its delivery or after today in Britain. The same day
  is allowed.
- A delivery dated after today in Britain is a gap for each of its trays. They're still traced in full,
  each card says what's wrong, and one question names the delivery and lists them.
- A slaughter can't have sources, and any other batch needs at least one. A loop is unverified.
- A record is unreadable as a whole if it has another's code, one of our fields twice or a period that
  ends before it starts, or if it's a delivery with one label on two trays. But a `kg` or a `used`
  that's given twice only counts as missing.
- An activity's spelling is exact, so an approval for "Slaughter" is for another activity. One whose
  activity is blank, or that's faulty in any other way, makes its entry unreadable.
- A blank is empty, or has only spaces of any kind, such as tabs and non-breaking ones.
- Unknown fields are ignored in a server's record, and refused in the policy.
- A 200 that isn't JSON and doesn't start with `{`, such as a sign-in page or an empty reply, is a
  failed lookup.
- A 404, a 410 or a 200 with JSON is taken as the server's own word, though it may come from a gateway
  or a wrong path in SUPPLIER_URL or REGISTER_URL.
- A 401 or a 403 is a failed lookup. The card says that the server refused access, and doesn't advise
  trying later. If it's the supplier's server, it says to check SUPPLIER_TOKEN, whose value is never
  printed.
- A register entry that can't be read counts as a failed lookup, and the supplier isn't asked.
- A code that can't go in a web address, such as `..`, is a gap, and the supplier is asked for another.
- A delivery that's unknown or has no trays gets one unverified card, whatever its date. One with no
  trays is asked only about its trays, even if it's dated in the future.
- A card's slaughter dates run from the earliest to the latest that were traced. It says so if some of
  the meat has no such date, as when it's from an unlisted source, and says "not known" if none of it
  has.
- A code that's given twice is traced once, and each question is listed once.
- A connection that's lost after more than 10 seconds, while the server was answering our other
  lookups, doesn't use up a try.
- Redirects aren't followed, and nothing is kept between runs.
- A failed lookup that's on a card isn't also reported on standard error. A batch that a card names
  only as an unlisted source doesn't count as being on it.
- Control characters in a server's text are printed as U+FFFD.
- The tolerance is written with no point, so `2.0` is a bad policy, and so is `null`.
- A weight goes by its value, so `10.3200` and `1.032e1` are both 10.32 kg.
- An entry in `used` whose `kg` is missing or faulty loses just that weight. One that names no batch
  makes the whole list count as missing.
- If one of several entries for a source has no weight, what the batch used of that source is missing.
  The other entries still count as taken from it.
- An unlisted source with no weight gets only the question about its being unlisted. The batch isn't
  then judged on making too much.
- A batch whose record is absent isn't also asked for its weights.
- With weights on, "From" names each source once, and gives no figure where it's missing.
- Trays in different deliveries are different trays, even if they have the same label.
- A failed lookup in the register, or a code that can't be looked up, doesn't make the totals incomplete.
- With `--tray`, the totals still cover every tray of the deliveries that are named. So the question on
  too much taken lists all who took from the batch, even trays that aren't shown.
- A card that says that the totals are incomplete reports a failed lookup, so the exit code is 3, even
  if that lookup was behind a tray that isn't shown.
- With `--tray`, a delivery whose code can't go in a web address keeps its card and its question.
- A blank label after `--tray` is a bad argument, as a blank code is.
