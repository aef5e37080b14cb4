# Reviews

## 7 January 2027, at a5e1cbc

One minor bug, which needs rare input, and four gaps for the owner to decide.

### What I tried
I ran the built program against a local server, with changed copies of the records in demo/.
- The edges of a suspension, of today's date and of the tolerance. A loop, a source listed twice, and
  odd weights, dates, codes, labels, tokens and addresses.
- Unknown fields that are repeated, deeply nested or named like ours, nulls, byte-order marks, and
  text that imitates a headline. A policy that's cut short, linked or piped in, and a full disk.
- Servers that hang, refuse, redirect or limit the rate, and a reply cut off at each of its bytes.
- 200 sets of records with random faults. Each tray's card and questions under `--tray` matched the
  whole run's, and reordering or repeating the codes changed no card.
- 100,000 trays, 6,000 interlocking mixtures and 300,000 `used` entries. Each took under a second.

### Bugs
**1. A good record is refused if it has a null list, and half an emoji in a field that we don't use.**
A server can send that when it cuts a note to a fixed length.
- Input: in demo/, add `"sources": null, "note": "Good \ud83d"` to S-10, and run `D-101`.
- Right answer: T1 is VERIFIED, with exit 0, as it is with either field alone. README.md allows the
  null, and NOTES.md says that unknown fields are ignored.
- What it did: T1 is UNVERIFIED, with exit 1, and the supplier is asked to mend what's allowed:
  `Can you correct the record for batch S-10? We couldn't read it ("sources": is null).`
- The same fields on S-11 hide its suspension, so T3 is UNVERIFIED and not OUTSIDE SHOP POLICY. On
  GB-4417, `"methods": null` with such a note makes T1 UNVERIFIED, with exit 3.

### For the owner to decide
Each of these follows the rules as they're written, but could mislead someone.

1. **Should `--tray` warn when another tray's weights couldn't be counted?** In demo/weighed/, let
   M-30 use 12 kg of C-20, and run `--tray T1 D-101 D-102`. T1 is rightly UNVERIFIED, as 22 kg was
   taken from 16 kg. Now write that weight as `"12"`, or give M-30 `"method": ""`, or answer for M-30
   with a 404, or with a 200 and `{"error": "rate limited"}`. Each time T1 is VERIFIED, with exit 0.
   You ruled that such records add nothing to the totals. But a whole run at least shows the fault on
   T2's card and asks about it, and with `--tray` there's no sign of it.
2. **With weights off, should a source that's named only in `used` be a gap?** In demo/weighed/, take
   the tolerance out of the policy. Give M-30 just C-21 as a source, and have it use C-22 and C-21.
   T2 is VERIFIED, though C-22 comes from a slaughter during a suspension.
3. **Should one unknown activity spoil a site's whole entry?** In demo/, give GB-2041 one more
   approval, for `"storage"`. T1 is UNVERIFIED, with no question and exit 3. README.md says that exit 3
   is worth running again, but no tray from that abattoir can be verified until the register changes.
4. **Is it still all right that nothing checks the species?** In demo/, make T1's product
   `"Pork chops"`. Its card says VERIFIED.
