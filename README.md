# Meat batch provenance

`provenance` traces each tray of a delivery back through cutting and mixing to slaughter, and checks
every step against the register of the shop's halal certifier. It prints a card for each tray, and
then questions for the supplier about any gaps.

## Try it

The records in demo/ are made up, and any file server can serve them.

    stet build
    python3 -m http.server 8000 --bind 127.0.0.1 --directory demo 2> /dev/null &
    sleep 1
    export SUPPLIER_URL=http://127.0.0.1:8000/supplier
    export REGISTER_URL=http://127.0.0.1:8000/register
    tmp/main --policy demo/policy.json D-101 D-102
    kill $!

The first card is below, and test/demo.out has the others and the questions.

    == Tray T1: Lamb chops ==
    VERIFIED: every step back to slaughter was approved, and meets the shop's policy.
    Slaughtered: 14 Dec 2026
    Delivered:   18 Dec 2026, in delivery D-101
    Checked:     7 Jan 2027, against the register of Pennine Halal Board

      Batch S-10: slaughter on 14 Dec 2026 at site GB-2041, Wharfe Abattoir
        Approval: PHB-118, 1 Apr 2026 to 31 Mar 2027
        Method in the register: hand-cut unstunned
      Batch C-20: cutting on 16 Dec 2026 at site GB-4417, Aire Cutting Rooms
        From: S-10
        Approval: PHB-204, 1 Jul 2026 to 30 Jun 2027

| A card says | When |
|-|-|
| VERIFIED | Every batch that went into the tray is in order. |
| UNVERIFIED | A record is missing, unreadable or inconsistent, or couldn't be looked up. This says nothing about the meat. |
| OUTSIDE SHOP POLICY | The records show work during a suspension, or a slaughter method that the shop doesn't accept. |

It exits with 0 if every tray is verified, 1 if some aren't, 2 for a bad argument, policy or setting,
and 3 if a lookup failed, so that it's worth running again.

## Setting it up

The policy is read from policy.json, or the file after `--policy`. It names the certifier and the
methods that the shop accepts, spelled exactly as in the register.

    {"certifier": "Pennine Halal Board", "accepted_methods": ["hand-cut unstunned"]}

SUPPLIER_URL and REGISTER_URL say where the two servers are. If SUPPLIER_TOKEN is set, it's sent to
the supplier as a bearer token. The servers answer a GET with JSON, or with 404 if there's no record.

| Server | Path | Fields (`?` may be left out) |
|-|-|-|
| Supplier | /deliveries/CODE | `code`, `date`, `trays`: [`label`, `product`, `batch`?] |
| Supplier | /batches/ID | `id`, `activity`, `site`?, `date`?, `sources`?: [ids], `method`? |
| Register | /sites/ID | `id`, `name`, `certifier`, `approvals`: [`reference`, `activity`, `from`, `until`], `suspensions`: [`activity`?, `from`, `until`?], `methods`?: [`method`, `from`, `until`?] |

An activity is slaughter, cutting, mixing or packing. Dates are written as 2026-12-14, and a period
includes both its ends. A suspension with no activity covers the whole site.

## What's proved, and what's tested

These are proved, for any records that were fetched:
- Whichever sources you follow from a verified tray, you end at a slaughter, and every batch on the
  way has a record, with its dates in order.
- For each of those batches, the shop's certifier had approved that site for that activity on that
  day, and hadn't suspended it.
- Each of those slaughters was by a method that the register records and the shop accepts. If the
  supplier doesn't name it, the shop accepts every method that's recorded for that site and day.
- A tray is outside the policy exactly when a batch on its trail has a record and an entry from the
  shop's certifier that show a suspension or a refused method. A missing record is never enough.
- A record counts as missing only if its server answered 404 or 410.

These are only tested:
- That a tray whose records are all in order is verified, and that its trail has no stray batches.
  Both are compared with a model for every way of linking four batches.
- Fetching and reading the records, including from servers that fail or hang.
- The cards, the questions and the exit codes.

Nothing here can show that the supplier's or the certifier's records are true.
