# Notes

## Open questions about the spec
- **What do the two servers look like?** The spec names no real supplier or certifier, so the
  formats in README.md are our own. A real service will need an adapter.
- **Is the supplier's list of sources complete?** We take it on trust. Weights aren't balanced, so a
  source that the supplier leaves out of a mixture goes unnoticed.
- **Do approvals depend on the species?** The spec says "site and activity", so here they don't.
- **May the supplier say which method was used,** where the register records several for a site?
  Here it may, as long as the register records that method for that site on that day.
- **Does a later suspension cast doubt on earlier work?** Here it doesn't. Only the day of the work
  counts.

## Rules that must always hold
1. A tray is verified only if every batch that went into it is, all the way back to slaughter.
2. A step is verified only if our certifier had approved that site for that activity on the day of
   the work, and hadn't suspended it.
3. Meat is verified only if it was slaughtered by a method that the register records and the shop
   accepts.
4. A missing record makes a tray unverified, and nothing worse. We never say that meat isn't halal.
5. A server that can't be reached never makes a tray verified, and isn't passed off as a gap in the
   supplier's records.
6. Every gap that the supplier could fill gets a question that names the batch, site or delivery.
7. A tray whose records are all in order is verified.
