# Meat batch provenance

`provenance` is a command for a halal butcher who wants a sound answer when a customer asks where their
meat came from. You give it the codes on your delivery notes. It follows the supplier's records for
each tray back through cutting and mixing to slaughter, and checks every step against the register of
the certifier that your shop trusts. It prints a card for each tray, and then questions for the
supplier about any gaps.

It makes three promises:

1. **A mixed batch is verified only if every source batch is.** This is proved.
2. **Each approval must cover that site and activity on the day that the work happened.** This is
   proved.
3. **A missing record is called unverified, with no claim that the meat isn't halal.** It's proved that
   a missing record keeps a tray from being verified, and never puts it outside the shop's policy. The
   wording is only tested.

The proofs start from the records as they were read, and reading them is only tested. The
[last section](#whats-proved-and-whats-tested) has both lists in full. Nothing here can show that the
supplier's or the certifier's records are true.

## Try it

The records in demo/ are made up, and any file server can serve them. Run this in the project's folder.

    stet build
    python3 -m http.server 8000 --bind 127.0.0.1 --directory demo 2> /dev/null &
    sleep 1
    export SUPPLIER_URL=http://127.0.0.1:8000/supplier
    export REGISTER_URL=http://127.0.0.1:8000/register
    tmp/main --policy demo/policy.json D-101 D-102
    kill $!

The first card is below, and test/demo.out has the others and the questions.

    == Tray T1: Lamb chops ==
    VERIFIED: every step back to slaughter was approved, and meets the shop's policy.
    Slaughtered: 14 Dec 2026
    Delivered:   18 Dec 2026, in delivery D-101
    Checked:     7 Jan 2027, against the register of Pennine Halal Board

      Batch S-10: slaughter on 14 Dec 2026 at site GB-2041, Wharfe Abattoir
        Approval: PHB-118, 1 Apr 2026 to 31 Mar 2027
        Method in the register: hand-cut unstunned
      Batch C-20: cutting on 16 Dec 2026 at site GB-4417, Aire Cutting Rooms
        From: S-10
        Approval: PHB-204, 1 Jul 2026 to 30 Jun 2027

## Reading the result

| A card says | When |
|-|-|
| VERIFIED | Every batch that went into the tray is in order. |
| UNVERIFIED | A record is missing, unreadable or inconsistent, or couldn't be looked up, or the weights don't balance. This says nothing about the meat. |
| OUTSIDE SHOP POLICY | The register shows work during a suspension, or a slaughter method that the shop doesn't accept. |

The command exits with 0 if every tray is verified, 1 if some aren't, 2 for a bad argument, policy or
setting, and 3 if a lookup failed. If the cards can't be written, as on a full disk, it exits with 101.

After a failed lookup, a card or standard error advises you to try again later. But after a 401 or a
403, it says instead that the server refused access. If that's the supplier's server, it tells you to
check SUPPLIER_TOKEN, whose value is never printed.

## Setting it up

1. Write your shop's policy in policy.json, or in a file that you name after `--policy`. It names your
   certifier and the methods that you accept, spelled exactly as in the register.

       {"certifier": "Pennine Halal Board", "accepted_methods": ["hand-cut unstunned"]}

2. Set SUPPLIER_URL and REGISTER_URL to the addresses of the supplier's and the certifier's servers.
3. If the supplier gave you a token, put it in SUPPLIER_TOKEN.
4. Run the command with the codes on your delivery notes, as in `tmp/main D-101 D-102`.

## Balancing the weights

To check weights too, add `"weight_tolerance_percent"` to the policy, as a whole number from 0 to 10.
Without it, every `kg` is ignored, and `used` is read only for unlisted sources. The records in
demo/weighed/ have weights.

    stet build
    python3 -m http.server 8000 --bind 127.0.0.1 --directory demo/weighed 2> /dev/null &
    sleep 1
    export SUPPLIER_URL=http://127.0.0.1:8000/supplier
    export REGISTER_URL=http://127.0.0.1:8000/register
    tmp/main --policy demo/weighed/policy.json D-101
    tmp/main --policy demo/weighed/policy.json D-101 D-103
    kill $!

**The totals cover only the deliveries in one run, so it's best to give a week's codes together.**
Here D-101 is verified by itself. With D-103, neither tray is, and test/weighed.out has their cards.

    1. Can you check the weights for batch C-20? It weighed 16 kg, but 17.5 kg was taken from it. Of that, tray T1 of delivery D-101 took 10 kg, tray T4 of delivery D-103 took 7.5 kg.
       Affects tray T1 of delivery D-101, tray T4 of delivery D-103.

A tray's `kg` is the weight of its meat, and a batch's is the meat that it yielded. `used` is what a
batch took from its sources, as in `[{"batch": "C-20", "kg": 6}]`, and entries for the same batch add
up. A weight is a JSON number from 0.001 to 1,000,000, with at most three decimal places. A weight or
a `used` list in any other form counts as missing, and the rest of its record still stands.

Each of these gaps shows on the card of every tray that it's behind, and gets a question.

| Gap | When |
|-|-|
| A missing weight | A tray or a batch has none, or there's none for what a batch used of a source. |
| An unlisted source | `used` names a batch that isn't in `sources`. Its weight counts, but it isn't followed. |
| Too much made | A batch other than a slaughter weighs more than all that it used. This is judged only if it lists sources, and has all its weights. |
| Too much taken | The run's trays, and the batches behind them, took more from a batch than it weighed. Every known weight counts, whatever its tray's verdict. |

"More" means by more than the tolerance, as a percentage of the smaller figure. **The tolerance is
allowed afresh at each step,** so small gains can add up along a chain to more than the tolerance. Sums
are exact. If a lookup of any delivery or batch fails, no tray in that run is verified, and each tray's
card says that the totals are incomplete. A failed lookup in the register doesn't affect the totals.

## Showing one tray

When a customer asks about one tray, give its exact label after `--tray`, and the codes as usual. If
you give the option twice, the last counts.

    stet build
    python3 -m http.server 8000 --bind 127.0.0.1 --directory demo 2> /dev/null &
    sleep 1
    export SUPPLIER_URL=http://127.0.0.1:8000/supplier
    export REGISTER_URL=http://127.0.0.1:8000/register
    tmp/main --policy demo/policy.json --tray T2 D-101 D-102
    kill $!

This prints just T2's card and its two questions, which are in test/tray.out. If several deliveries
have that label, each such tray gets its card, in the order of the codes. A delivery that's missing,
unreadable or couldn't be looked up keeps its card and any question, since the tray may be in it. One
with no trays gets neither.

The exit code goes by the cards that are printed: 0 if all are verified, 3 if any reports a failed
lookup or incomplete totals, and otherwise 1. If no tray is found with that label, standard error says
so, and if there's then no card at all, the exit code is 2.

Every delivery is looked up, and then only that tray's batches and sites. **But with weights on, the
other trays' batches are looked up too,** once the tray is found, since any of them may have taken from
this tray's batches. So the card is the same as without `--tray`. If a lookup fails for a batch that's
on no printed card, a line on standard error gives the reason and advice that its card would.

    provenance: batch S-11: This batch couldn't be looked up (status 503). Try again later.

## Limits

Species isn't checked, so an approval covers any animal, and a tray's product isn't compared with what
was slaughtered. An approval is ended only by its `until` or a suspension, so any other field in the
register, such as a status that says it was withdrawn, is ignored.

Up to eight lookups are sent at once, and each is tried up to three times. **A try is given up once the
server has answered none of the run's lookups for 10 seconds.** So a server may take one request at a
time, whether or not it keeps connections open, so long as each reply comes within 10 seconds of the
last. One that hangs costs about 30 seconds for every eight lookups, and gives exit 3.

A run has no limit on batches or time, and prints nothing until it has every record. So a faulty
server that keeps making up new sources keeps the command running, and using more memory, until you
stop it.

## What the servers must send

This is for whoever runs the supplier's server or the register. Each answers a GET with JSON, or with
404 if there's no record. If SUPPLIER_TOKEN is set, it's sent to the supplier as a bearer token.

| Server | Path | Fields (`?` may be left out, or null) |
|-|-|-|
| Supplier | /deliveries/CODE | `code`, `date`, `trays`: [`label`, `product`, `batch`?, `kg`?] |
| Supplier | /batches/ID | `id`, `activity`, `site`?, `date`?, `sources`?: [ids], `method`?, `kg`?, `used`?: [`batch`, `kg`] |
| Register | /sites/ID | `id`, `name`, `certifier`, `approvals`: [`reference`, `activity`, `from`, `until`], `suspensions`: [`activity`?, `from`, `until`?], `methods`?: [`method`, `from`, `until`?] |

An activity is slaughter, cutting, mixing or packing. An approval for any other, such as storage,
approves nothing, and the rest of its entry stands. A suspension or a batch with any other makes its
record unreadable. Dates are written as 2026-12-14, and a period includes both its ends. A suspension
with no activity covers the whole site. On any batch, `method` means how the animals were slaughtered,
and the card shows it.

A tray's `batch`, and a batch's `site`, `date` or `method`, also count as left out if they're empty or
all spaces. Any other blank code, date, activity or method, such as an entry in `sources`, makes its
record unreadable. But a blank in `used` only makes that list count as missing.

If a batch's `used` names a batch that isn't in its `sources`, that's an unlisted source. It's a gap
with weights on or off, and it isn't followed.

## What's proved, and what's tested

The proofs start from the records as they were read, and end at the lines of each card and of the
questions. They hold for any records, in a run that finishes. The batches that "went into" a tray are
its own, and those reached from it through `sources`. One that's named only in `used` isn't among them.
"Today" is the date in Britain.

### Proved

The three promises:
- A tray is verified only if every batch that went into it is in order, all the way back to slaughter.
- A batch is in order only if the shop's certifier had approved its site for its activity on the day of
  the work, and hadn't suspended it.
- A tray is never verified if a batch that went into it has no record, or its site has no entry.
  Neither a missing record nor the supplier's word alone puts a tray outside the policy.

Verdicts:
- A tray is verified exactly when its delivery is dated no later than today, its batch was made by
  the day of that delivery, the sources don't go round in a loop, and every batch that went into it is
  in order. With weights on, the tray also needs a weight, and no lookup of a delivery or a batch in
  the run may have failed. So whichever sources you follow from a verified tray, you end at a
  slaughter.
- A batch is in order exactly when all of these hold:
  - It has a record, dated no later than today and no earlier than its sources. A slaughter lists
    no sources, and any other batch lists some.
  - It has no unlisted source, with weights on or off. A `used` list that counts as missing names none.
  - The shop's certifier had approved that site for that activity on that day, and hadn't
    suspended it.
  - If it states a method, the shop accepts that method.
  - A slaughter was by a method that the register records and the shop accepts. If the supplier
    doesn't name it, the shop accepts every method that's recorded for that site and day.
  - With weights on, it has none of the other gaps under "Balancing the weights".
- A tray is outside the policy exactly when, for the site and day of a batch that went into it, the
  shop's certifier records one of these:
  - A suspension that covers the work.
  - For a slaughter, one or more methods, none of which the shop accepts.
  - For a slaughter, the method that the supplier states, if the shop doesn't accept it.
- Each batch that went into a tray is checked once, and no other is checked for that tray.

Weights:
- With weights on, each batch that went into a verified tray has a weight. Within the tolerance, no
  more than that is known to have been taken from it, and unless it's a slaughter, it used at least
  that much.
- What's known to have been taken is the exact sum of the weights that were read, with each delivery
  and batch counted once. **A record or a weight that's missing or unreadable adds nothing,** so if it's
  another tray's, this tray can still be verified. With `--tray`, you may see no sign of the fault.
- The trays in that sum are just those of the deliveries that you name.
- Checking weights can turn VERIFIED into UNVERIFIED, and changes no other verdict.
- Two runs that looked up the same records give each tray the same verdict, in whatever order the
  records came.

With `--tray`:
- Every tray with that label in the deliveries that were read gets a card, and so does each delivery
  that wasn't read. Nothing else gets one.
- A run that doesn't find the tray never exits with 0.
- Each batch that went into the tray is looked up, and so are their sites, and no other site. With
  weights on, if the tray is found, so is every batch behind the other trays.
- Given the same answers to those lookups, the tray's verdict is the same as without `--tray`.
- The batches that are picked for standard error are exactly those whose lookup failed and that went
  into no tray that's shown, each with its own reason.

Cards:
- Without `--tray`, every tray of every delivery that you name gets a card, and so does a delivery
  that's unknown or empty.
- The command prints the cards and then the questions, by the policy that it read.
- A card's headline starts with VERIFIED exactly when its tray is verified, and no other line of it
  ever does.
- A card has a line for each problem that was found, and at least one if it isn't verified.
- A card has a line for each method that's stated by a batch that went into the tray.
- The earliest and latest slaughter dates are found for the card, which says "not known" if there are
  none. They're marked as partial if following the sources doesn't always end at a dated slaughter.

Questions and failed lookups:
- Each batch on a card whose records fall short has a problem found with it. Each problem that was
  found gets its question, unless it's a failed lookup.
- If nothing is wrong but failed lookups, there are no questions.
- No record that a card depends on is passed over: each has a lookup's result.
- A reply is read as a missing record only if it's a 404 or a 410. A request that gets no reply, or any
  other status but 200, is a failed lookup, and is read as refused access exactly when it's a 401 or a
  403. A code is called unusable exactly when no valid request can be made with it.
- A record is accepted only if it has the code that was asked for.
- Apart from `--help`, the exit code is 0 exactly when there are cards and they're all verified. It's 3
  exactly when a lookup behind one of them failed, or a tray's card says that the totals are incomplete.

### Only tested

These are covered by tests, and not by a proof.

Cards:
- We never say that meat isn't halal. The words for each problem and each question are compared with a
  fixed text, and they and whole runs are searched for "halal" and "haram".
- A tray that's unverified or outside the policy gets the right headline.
- All of a tray's or a batch's problems are found when it has several, and each is described truly.
- A card lists each of its batches, and quotes the right approval or suspension for it.
- The two slaughter dates are written out, and are marked as partial for an unlisted source.
- The rest of a card is right: the headlines' words, its weights, its batches' details, the order of
  cards, and how a date is written.
- When the lines are joined into the text that's printed, a server's text can't start a line of its own.

Questions and failed lookups:
- A question names its batch, site or delivery, is listed once, and lists the right trays.
- A failed lookup adds no question when there's a real gap as well.
- The reason why a record is absent reaches the card unchanged.
- A card gives the right advice after a failed lookup, and refused access doesn't print the token.

Weights:
- The weights are read exactly, and a batch's entries for one source are added up.
- The totals take in no batches but those behind the deliveries that you name.
- Reordering or repeating the codes leads to the same records.
- A card or a question gives the right figures for a gap in the weights, and the right list of who took
  how much.

With `--tray`:
- No batch is looked up but those that the tray or its totals need.
- The run gets the same answers as one without `--tray`, and prints the same card and questions.
- Standard error gets its line for each batch that's picked, and says when no tray has the label.

Servers and their records:
- Each lookup's result comes from asking the right server, and is passed on, unchanged, under the code
  that it was for.
- The command works over HTTP and HTTPS, and copes with servers that fail, hang or take one request at a
  time. slow/slow_replies.py, which the gate doesn't run, tries replies of up to 3 seconds.
- The servers' JSON and the policy are read as this page describes.
- A null or a blank that counts as left out gives the same record as leaving the field out.
- An entry reads as if its approvals for other activities weren't there.
- A faulty record is told apart from a reply that was cut off, or a page that came in its place.

The whole run:
- Today's date in Britain is worked out correctly, and exit code 2 is given when it should be.
- A run finishes on chains and mixtures of 5,000 batches, with weights off and on, and a long record
  isn't copied each time that it's referred to.

The whole command is also compared with a model, with missing records, outages and suspensions placed
anywhere behind a tray, and with weights that are changed or left out.

### Checked at run time

A record or a policy is refused as it's read if a period ends before it starts, or if a code or a
method is blank and doesn't count as left out. So is a policy with no certifier, no methods or a
tolerance outside 0 to 10.
