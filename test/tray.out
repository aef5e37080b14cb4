== Tray T2: Lamb mince ==
UNVERIFIED: some steps couldn't be confirmed. That is not a finding about the meat.
Slaughtered: 14 Dec 2026, for the part that could be traced
Delivered:   18 Dec 2026, in delivery D-102

  Batch S-10: slaughter on 14 Dec 2026 at site GB-2041, Wharfe Abattoir
    Approval: PHB-118, 1 Apr 2026 to 31 Mar 2027
    Method in the register: hand-cut unstunned
  Batch C-20: cutting on 16 Dec 2026 at site GB-4417, Aire Cutting Rooms
    From: S-10
    Approval: PHB-204, 1 Jul 2026 to 30 Jun 2027
  Batch C-21
    ! The supplier's server has no record of this batch.
  Batch M-30: mixing on 17 Dec 2026 at site GB-4417, Aire Cutting Rooms
    From: C-20, C-21
    ! The register shows no approval for mixing at this site on that day.

== Questions for the supplier ==
1. Can you send the record for batch C-21? Your server doesn't have it.
   Affects tray T2 of delivery D-102.
2. Which approval covered the mixing of batch M-30 at site GB-4417 on 17 Dec 2026? The register shows none.
   Affects tray T2 of delivery D-102.
