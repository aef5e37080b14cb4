fn site_with(fields: Str) -> Site {
  json.decode<Site>(`{"id": "A", "name": "A Ltd", "certifier": "P", ` + fields + "}")
}

test "an entry has to say whether there are suspensions" {
  expect site_with(`"approvals": [], "suspensions": []`).suspensions.is_empty()
  expect site_with(`"approvals": []`) fails json.Error { .. }
  expect site_with(`"approvals": [], "suspensions": null`) fails json.Error { .. }
}

test "an approval with no end is refused" {
  approval = `{"reference": "1", "activity": "cutting", "from": "2027-01-10"}`
  expect site_with("\"suspensions\": [], \"approvals\": [{approval}]") fails json.Error { .. }
}

test "a suspension that makes no sense is refused, and not passed over" {
  suspension = each(
    `{"from": "2027-01-10", "until": "2027-01-09"}`,
    `{"from": "2027-01-10", "activity": "Cutting"}`,
    `{"from": "2027-02-30"}`,
  )
  expect site_with("\"approvals\": [], \"suspensions\": [{suspension}]") fails json.Error { .. }
}
