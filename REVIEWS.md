# Reviews

## 7 January 2027, at a5e1cbc

One minor bug, which needs rare input, and four gaps for the owner to decide.

### What I tried
I ran the built program against a local server, with changed copies of the records in demo/.
- The edges of a suspension, of today's date and of the tolerance. A loop, a source listed twice, and
  odd weights, dates, codes, labels, tokens and addresses.
- Unknown fields that are repeated, deeply nested or named like ours, nulls, byte-order marks, and
  text that imitates a headline. A policy that's cut short, linked or piped in, and a full disk.
- Servers that hang, refuse, redirect or limit the rate, and a reply cut off at each of its bytes.
- 200 sets of records with random faults. Each tray's card and questions under `--tray` matched the
  whole run's, and reordering or repeating the codes changed no card.
- 100,000 trays, 6,000 interlocking mixtures and 300,000 `used` entries. Each took under a second.

### Bugs
**1. A good record is refused if it has a null list, and half an emoji in a field that we don't use.**
A server can send that when it cuts a note to a fixed length.
- Input: in demo/, add `"sources": null, "note": "Good \ud83d"` to S-10, and run `D-101`.
- Right answer: T1 is VERIFIED, with exit 0, as it is with either field alone. README.md allows the
  null, and NOTES.md says that unknown fields are ignored.
- What it did: T1 is UNVERIFIED, with exit 1, and the supplier is asked to mend what's allowed:
  `Can you correct the record for batch S-10? We couldn't read it ("sources": is null).`
- The same fields on S-11 hide its suspension, so T3 is UNVERIFIED and not OUTSIDE SHOP POLICY. On
  GB-4417, `"methods": null` with such a note makes T1 UNVERIFIED, with exit 3.

### For the owner to decide
Each of these follows the rules as they're written, but could mislead someone.

1. **Should `--tray` warn when another tray's weights couldn't be counted?** In demo/weighed/, let
   M-30 use 12 kg of C-20, and run `--tray T1 D-101 D-102`. T1 is rightly UNVERIFIED, as 22 kg was
   taken from 16 kg. Now write that weight as `"12"`, or give M-30 `"method": ""`, or answer for M-30
   with a 404, or with a 200 and `{"error": "rate limited"}`. Each time T1 is VERIFIED, with exit 0.
   You ruled that such records add nothing to the totals. But a whole run at least shows the fault on
   T2's card and asks about it, and with `--tray` there's no sign of it.
2. **With weights off, should a source that's named only in `used` be a gap?** In demo/weighed/, take
   the tolerance out of the policy. Give M-30 just C-21 as a source, and have it use C-22 and C-21.
   T2 is VERIFIED, though C-22 comes from a slaughter during a suspension.
3. **Should one unknown activity spoil a site's whole entry?** In demo/, give GB-2041 one more
   approval, for `"storage"`. T1 is UNVERIFIED, with no question and exit 3. README.md says that exit 3
   is worth running again, but no tray from that abattoir can be verified until the register changes.
4. **Is it still all right that nothing checks the species?** In demo/, make T1's product
   `"Pork chops"`. Its card says VERIFIED.

## 7 January 2027, a second review, at 40a6d3b

Two more bugs, and five more gaps for the owner to decide. Neither bug verifies a tray that shouldn't
be. The code hasn't changed since the review above, so its findings stand too.

### What I tried
I ran the built program against local servers, and kept to what the review above didn't try.
- 4,000 runs on random records and registers, with weights off and on, and with and without `--tray`.
  I compared them with a model of my own. All 8,959 verdicts matched, and so did each card's batches,
  the exit code and whether there were questions.
- Servers that work but are awkward: slow, serving one caller at a time, dropping connections, dripping
  a reply, or sending Retry-After. Interim replies, trailers, gzip, other encodings and a 17 MB record.
- Nulls and wrong types in required fields, years 0000 and 9999, codes with `/`, `%`, `?` or Arabic
  letters, direction marks in a product's name, and odd spellings of the options.
- 20,000 codes in one run, and 5,000 batches at a site with 60,000 periods. Each took under 4 seconds.

### Bugs
**1. Good trays are UNVERIFIED if the supplier's server handles one request at a time.** The server is
up, has every record, and answers any one lookup well within the 10 seconds.
- Input: in demo/, give D-101 24 trays, each from its own copy of S-10, and run `D-101`. Serve the
  supplier's records with Python's `http.server.HTTPServer`, which has one thread, sleeping 1.5 seconds
  before each reply. Give it a `request_queue_size` of 128, and serve the register separately.
- Right answer: all 24 are VERIFIED, with exit 0, by rule 7 in NOTES.md. The server needs about 38
  seconds for the 25 records.
- What it did: after 92 seconds and 62 requests, 16 trays were UNVERIFIED, with exit 3. Their cards say
  `This batch couldn't be looked up (no response in time). Try again later.` Three runs each lost 16.
- With 60 trays, 54 were lost, after 219 seconds. At 1.3 seconds a reply, 16 of the 24 were lost, and
  at 1.2 seconds none.
- A fast server suffers too, if it has one thread and keeps connections open, as that one does with
  `protocol_version = "HTTP/1.1"`. At 0.05 seconds a reply, 5 of the 24 were lost, with exit 3. With no
  delay at all, demo/'s own `D-101 D-102` got the right verdicts, but took 30 seconds. It takes under a
  second if the server closes each connection.

**2. Advice for a programmer is printed on the customer's card, and sent to the supplier.** This is
minor. A server that's written in Go often sends null for an empty list.
- Input: in demo/, give D-102 `"trays": null`, and run `D-102`.
- Right answer: the card and the question say that `trays` is null, or has to be a list. Customers read
  the card, and the question is for the supplier to act on.
- What it did: both go on to say how to change this program, and `= []` isn't JSON:

      1. Can you correct the record for delivery D-102? We couldn't read it ("trays": is null (to read that as empty, give the field an empty default, such as `= []`)).

- `"suspensions": null` or `"approvals": null` in a site's entry puts the same words on a tray's card.

### For the owner to decide
These are numbered on from the four above. Each follows the rules as they're written.

5. **Should an approval count if the register marks it as withdrawn?** In demo/, add
   `"status": "withdrawn"` to GB-2041's approval. T1 is VERIFIED, with exit 0, and its card quotes that
   approval, since unknown fields are ignored. It's worth asking the certifier whether it always shows
   a withdrawal by `until` or by a suspension.
6. **Should one blank field hide a suspension?** In demo/, give S-11 `"method": ""`, as a form that's
   left empty might. T3 goes from OUTSIDE SHOP POLICY to UNVERIFIED, and the suspension is on no card
   and in no question, though the record gives the site and the day. Likewise, `"batch": ""` on T2
   makes all of D-102 unreadable, so T3 gets no card.
7. **Should the slaughter date be marked as partial when too much was made?** In demo/weighed/, leave
   C-21 out of both of M-30's lists, and run `--tray T2 D-102`. T2 is rightly UNVERIFIED, and the
   supplier is asked what else went in. But its card says just `Slaughtered: 14 Dec 2026`, though 4 kg
   of the 10 kg is untraced. An unlisted source would add "for the part that could be traced".
8. **Is it all right that the tolerance builds up along a chain?** It's allowed once for what's taken
   and again for what's made, at every step. After cutting, mixing and packing, a 20 kg slaughter gave
   a VERIFIED tray of 22.971 kg at a tolerance of 2, and one of 38.974 kg at 10.
9. **Should a fault in the shop's own settings be easier to tell?** If the supplier answers an expired
   token with a 200 and `{"error": "token expired"}`, it's asked to correct D-101's record. If the
   register answers 404 for everything, as with a wrong path in REGISTER_URL, the card says that the
   register has no entry for either site. Both exit with 1. And a 301, or `https` for a server that has
   only `http`, says "Try again later", which won't help.
