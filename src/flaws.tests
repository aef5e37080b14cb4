// A model of the whole command, written from the rules in NOTES.md. It starts from records that are
// in order, and says what each flaw in them should lead to.
import ./records { Activity, Batch, Code, Records, Site, Suspension }
import ./samples { approved_site, batch, change_site, jan }

// One slaughter is split in two, and both halves are mixed with a second slaughter. Each batch has
// a site of its own, so that a flaw at the site touches no other batch.
pub table Part | activity: Activity | day: Int {
  ewe          | :slaughter         | 11
  ram          | :slaughter         | 12
  leg          | :cutting           | 13
  neck         | :cutting           | 13
  mince        | :mixing            | 14
}

pub table sources(part: Part) -> List<Part> {
  :ewe or :ram  => []
  :leg or :neck => [:ewe]
  :mince        => [:leg, :neck, :ram]
}

pub type Outcome = gap | breach | outage

pub table Flaw    | outcome: Outcome | hides_sources: Bool {
  record_missing  | :gap             | true
  record_garbled  | :gap             | true
  supplier_down   | :outage          | true
  sign_in_page    | :outage          | true
  no_site         | :gap             | false
  unusable_site   | :gap             | false
  no_date         | :gap             | false
  entry_missing   | :gap             | false
  entry_garbled   | :outage          | false
  register_down   | :outage          | false
  other_certifier | :gap             | false
  lapsed          | :gap             | false
  not_yet_started | :gap             | false
  other_activity  | :gap             | false
  unknown_method  | :gap             | false
  suspended       | :breach          | false
}

pub type Flaws = Map<Part, Flaw>

pub fn records_with(flaws: Flaws) -> Records {
  var known = Records {}
  for part in Part.all {
    site_id = "of-{part.name}"
    ids: List<Code> = sources(part).map(source => Code(source.name))
    made = Batch { ..batch(part.name, part.activity, part.day, ids), site: Code(site_id) }
    known.batches[part.name] = :found(made)
    known.sites[site_id] = :found(approved_site(site_id, part.activity))

    flaw = flaws.get(part) else continue
    match flaw {
      :record_missing => known.batches[part.name] = :absent(:missing)
      :record_garbled => known.batches[part.name] = :absent(:unreadable(`{"id": ,}`))
      :sign_in_page => known.batches[part.name] = :absent(:unreadable("<html>"))
      :supplier_down => known.batches[part.name] = :absent(:unavailable(:other("")))
      :no_site => known.batches[part.name] = :found(Batch { ..made, site: none })
      :unusable_site =>
        known.batches[part.name] = :found(Batch { ..made, site: Code("{site_id}/..") })
      :no_date => known.batches[part.name] = :found(Batch { ..made, date: none })
      :unknown_method => known.batches[part.name] = :found(Batch { ..made, method: "unknown" })
      :entry_missing => known.sites[site_id] = :absent(:missing)
      :entry_garbled => known.sites[site_id] = :absent(:unreadable(`{"id": ,}`))
      :register_down => known.sites[site_id] = :absent(:unavailable(:other("")))
      :other_certifier => change_site(edit known, site_id, site => site.certifier = "Other")
      :lapsed =>
        change_site(edit known, site_id, site => site.approvals[0].until = jan(part.day - 1))
      :not_yet_started =>
        change_site(edit known, site_id, site => site.approvals[0].from = jan(part.day + 1))
      :other_activity =>
        change_site(edit known, site_id, site => site.approvals[0].activity = :packing)
      :suspended => change_site(edit known, site_id, site => {
        site.suspensions.push(Suspension {
          activity: none,
          from: jan(part.day),
          until: jan(part.day),
        })
      })
    }
  }

  known
}

// The flaws that can be seen by following the records back from `part`.
pub fn flaws_behind(part: Part, flaws: Flaws) -> Flaws {
  var seen = Map<Part, Flaw>()
  if flaws.get(part) is some(flaw) {
    seen[part] = flaw
    if flaw.hides_sources { return seen }
  }

  for source in sources(part) {
    for other, flaw in flaws_behind(source, flaws) { seen[other] = flaw }
  }

  seen
}

// A delivery is postdated if its date is after today.
pub fn verdict_for(seen: Flaws, is_postdated: Bool) -> Str {
  if seen.any((_, flaw) => flaw.outcome is :breach) { return "OUTSIDE SHOP POLICY" }
  if seen.is_empty() and not is_postdated { "VERIFIED" } else { "UNVERIFIED" }
}

pub fn exit_code_for(seen: Flaws, is_postdated: Bool) -> Int {
  if seen.any((_, flaw) => flaw.outcome is :outage) { return 3 }
  if seen.is_empty() and not is_postdated { 0 } else { 1 }
}
