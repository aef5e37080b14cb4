== Tray T1: Lamb chops ==
UNVERIFIED: some steps couldn't be confirmed. That is not a finding about the meat.
Slaughtered: 14 Dec 2026
Delivered:   18 Dec 2026, in delivery D-101
Weight:      10 kg

  Batch S-10: slaughter on 14 Dec 2026 at site GB-2041, Wharfe Abattoir
    Weight: 20 kg
    Approval: PHB-118, 1 Apr 2026 to 31 Mar 2027
    Method in the register: hand-cut unstunned
  Batch C-20: cutting on 16 Dec 2026 at site GB-4417, Aire Cutting Rooms
    Weight: 16 kg
    From: S-10 (20 kg)
    Approval: PHB-204, 1 Jul 2026 to 30 Jun 2027
    ! The records show that 17.5 kg was taken from this batch's 16 kg.

== Tray T4: Lamb chops ==
UNVERIFIED: some steps couldn't be confirmed. That is not a finding about the meat.
Slaughtered: 14 Dec 2026
Delivered:   21 Dec 2026, in delivery D-103
Weight:      7.5 kg

  Batch S-10: slaughter on 14 Dec 2026 at site GB-2041, Wharfe Abattoir
    Weight: 20 kg
    Approval: PHB-118, 1 Apr 2026 to 31 Mar 2027
    Method in the register: hand-cut unstunned
  Batch C-20: cutting on 16 Dec 2026 at site GB-4417, Aire Cutting Rooms
    Weight: 16 kg
    From: S-10 (20 kg)
    Approval: PHB-204, 1 Jul 2026 to 30 Jun 2027
    ! The records show that 17.5 kg was taken from this batch's 16 kg.

== Questions for the supplier ==
1. Can you check the weights for batch C-20? It weighed 16 kg, but 17.5 kg was taken from it. Of that, tray T1 of delivery D-101 took 10 kg, tray T4 of delivery D-103 took 7.5 kg.
   Affects tray T1 of delivery D-101, tray T4 of delivery D-103.
