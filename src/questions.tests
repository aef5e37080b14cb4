test "a question names its batch, or else the site that it's about" (finding: Finding) {
  text = question("batch B-17", finding) else return
  match finding {
    :no_entry(site, _) | :other_certifier(site, _) => expect text.contains("site {site}")
    else => expect text.contains("batch B-17")
  }

  expect text.contains("?")
}
