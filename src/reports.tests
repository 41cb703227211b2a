test "a report that an earlier build saved has no contact on its receipt" {
  report = Report {
    case_id: "a",
    location_id: 0,
    at: Moment.epoch(),
    url: "https://shop.example",
    description: "Spam.",
    reporter: "tip@example.org",
  }

  expect report.contact_on_receipt() is none
}
