// Reports. Only this module can read a reporter's contact, so keep it small.
import json { Json }
import server/store
import ./access { Standing }

pub type Report {
  pub readonly case_id: Text,
  pub readonly location_id: Int,
  pub readonly at: Moment,
  pub readonly url: Text,  // as it was sent, with its query
  pub readonly description: Text,
  reporter: Text?,
  // Earlier builds showed receipts to the parties, in cursors. Their reports have the default.
  pub readonly has_secret_receipt: Bool = false,
}

pub Report is store.Row

pub fn Report.new(
  case_id: Str,
  location_id: Int,
  at: Moment,
  url: Str,
  description: Str,
  reporter: Text?,
) -> Report {
  Report { case_id, location_id, at, url, description, reporter, has_secret_receipt: true }
}

// What whoever has the receipt is shown of the contact. package.stet says who may call this.
pub fn Report.contact_on_receipt(self) -> Text? {
  if @has_secret_receipt { @reporter } else { none }
}

pub fn Report.without_contact(self) -> Report { Report { ..self, reporter: none } }

pub data ReportView { location: Int, at: Moment, url: Text, description: Text, reporter: Text? }
pub ReportView is Json

// Whoever is complained about could take it out on the reporter.
pub fn Report.view(self, viewer: Standing) -> ReportView {
  claim result.reporter == if viewer.is_judge { @reporter } else { none }

  reporter = if viewer.is_judge { @reporter } else { none }
  ReportView { location: @location_id, at: @at, url: @url, description: @description, reporter }
}

// Nothing that a party is shown of a report depends on its contact, or on whether it has one.
pub proof fn the_contact_is_hidden(report: Report, other: Text?, viewer: Standing) {
  require not viewer.is_judge

  spec with_other =
    Report(report.case_id, report.location_id, report.at, report.url, report.description, other)
  claim with_other.view(viewer) == report.view(viewer)
}

// A new report's receipt shows the contact that was sent. One that a party may hold shows none.
pub proof fn only_a_secret_receipt_has_the_contact(report: Report, sent: Text?) {
  spec new =
    Report(report.case_id, report.location_id, report.at, report.url, report.description, sent)
  claim new.contact_on_receipt() == sent
  claim report.has_secret_receipt or report.contact_on_receipt() is none
}

// An erased report is just what it would be had it been sent without a contact, and shows none.
pub proof fn erasing_leaves_no_trace(report: Report, viewer: Standing) {
  spec erased = report.without_contact()
  spec unsigned =
    Report(report.case_id, report.location_id, report.at, report.url, report.description, none)
  claim erased == Report { ..unsigned, has_secret_receipt: report.has_secret_receipt }
  claim erased.view(viewer).reporter is none and erased.contact_on_receipt() is none
}

pub data ReportIndexes { case_id: store.Index<Text> }

pub ReportIndexes is store.Indexes<Text, Report> {
  fn add_keys(edit self, _id: Text, report: Report) { @case_id.add(report.case_id) }
}

pub type Reports = store.Table<Text, Report, store.InMemory, ReportIndexes>
