// The records in the form that the servers send them. A field that may be left out is optional
// here, even if it's a list, since only then does every reader take a null for it.
//
// The program only reads records, through `from_stand_in`. StandIn asks for `stand_in` too, which
// the tests' fake servers use to send one. Both directions drop `kg` and `used`, which
// record_reading.stet reads afterward, so a record that's written out has neither.
part of records

pub Delivery is Json

// ## Trays

pub data SentTray is Json { label: Code, product: Text, batch: Text? }

pub Tray is StandIn {
  fn stand_in(self) -> SentTray { SentTray { label: @label, product: @product, batch: @batch } }

  fn from_stand_in(take sent: SentTray) -> Tray? {
    Tray { label: sent.label, product: sent.product, batch: unless_blank(sent.batch) }
  }
}

// A form that's left empty may send a blank, which mustn't spoil the rest of its record.
fn unless_blank(sent: Text?) -> Code? { Code.of(try sent) }

// ## Batches

pub data SentBatch is Json {
  id: Code,
  activity: Activity,
  site: Text?,
  date: DateOrBlank?,
  sources: List<Code>?,
  method: Text?,
}

pub Batch is StandIn {
  fn stand_in(self) -> SentBatch {
    date = @date.map(day => DateOrBlank { day })
    SentBatch {
      id: @id,
      activity: @activity,
      site: @site,
      date,
      sources: @sources,
      method: @method,
    }
  }

  fn from_stand_in(take sent: SentBatch) -> Batch? {
    Batch {
      id: sent.id,
      activity: sent.activity,
      site: unless_blank(sent.site),
      date: sent.date?.day,
      sources: sent.sources else [],
      method: unless_blank(sent.method),
    }
  }
}

pub data DateOrBlank { day: Date? }

pub DateOrBlank is Shown, FromText {
  misfit = "must be a date, such as 2026-01-02"

  fn text(self) -> Text {
    if @day is some(day) { "{day}" } else { "" }
  }

  fn read(text: Str) -> DateOrBlank? {
    if text.is_blank() {
      DateOrBlank { day: none }
    } else {
      DateOrBlank { day: try Date.parse(text) }
    }
  }
}

// ## Sites

// An entry that leaves out `suspensions` hasn't said that there are none, so that's required.
pub data SentSite is Json {
  id: Code,
  name: Text,
  certifier: Text,
  approvals: List<SentApproval>,
  suspensions: List<Suspension>,
  methods: List<RecordedMethod>?,
}

pub Site is StandIn {
  fn stand_in(self) -> SentSite {
    SentSite {
      id: @id,
      name: @name,
      certifier: @certifier,
      approvals: @approvals.map(as_sent),
      suspensions: @suspensions,
      methods: @methods,
    }
  }

  fn from_stand_in(take sent: SentSite) -> Site? {
    Site {
      id: sent.id,
      name: sent.name,
      certifier: sent.certifier,
      approvals: sent.approvals.filter_map(if_ours),
      suspensions: sent.suspensions,
      methods: sent.methods else [],
    }
  }
}

// ## Approvals

pub data SentApproval { reference: Text, activity: AnyActivity, from: Date, until: Date }
  where from <= until, "ends before it starts"

// A certifier may also approve work that we don't check, such as storage.
pub data AnyActivity { name: Code }

pub AnyActivity is Shown, FromText {
  // Only a blank is refused. A card prints this reason, so it names the activities that could
  // approve a step, though any other name is read too.
  misfit = "must be slaughter, cutting, mixing or packing"

  fn text(self) -> Text { @name }
  fn read(text: Str) -> AnyActivity? { AnyActivity { name: try Code.of(text) } }
}

// An approval for any other activity approves nothing.
fn if_ours(sent: SentApproval) -> Approval? {
  activity = try Activity.from_name(sent.activity.name)
  Approval { reference: sent.reference, activity, from: sent.from, until: sent.until }
}

fn as_sent(approval: Approval) -> SentApproval {
  activity = AnyActivity { name: approval.activity.name }
  SentApproval {
    reference: approval.reference,
    activity,
    from: approval.from,
    until: approval.until,
  }
}
