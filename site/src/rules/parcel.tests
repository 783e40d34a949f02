import ../kit/figures { Figure }

// A changed form would still read back its own links, but not those that people have already sent.
const first_edition_link =
  "eyJyZWNvcmQiOnsicmVjaXBlIjp7InNlZWQiOiJmaXJzdCBsaWdodCIsImRlbnNpdHkiOjE0MDAsImJhbmQiOnsi"
    + "dGlsdCI6NjAsImNyb3NzaW5nIjo0MH19LCJsaW1pdCI6MTgsImNob3NlbiI6WyJkdWNrIiwiZWdnIl0sImZpbmRz"
    + "IjpbeyJmaWd1cmUiOiJkdWNrIiwiaXNfbWlycm9yZWQiOnRydWUsInN0YXJfaWRzIjpbMTk2LDExNzQsOTkyLDMy"
    + "NCwzNzgsMTEzMl0sImlzX2xvY2tlZCI6dHJ1ZX1dfSwidGFsZSI6eyJ0aXRsZSI6IkR1Y2sgU291cCIsImNvbG9y"
    + "aW5nIjoibWlkbmlnaHQiLCJwcmludHNfZmFpbnRfc3RhcnMiOmZhbHNlLCJuYW1lcyI6W1siZHVjayIsIsWMZMWN"
    + "Il1dLCJsZWdlbmRzIjpbWyJkdWNrIiwiU2hlIHNuZWV6ZWQuIl1dfX0"

test "a link that the first edition wrote still holds its atlas and its tale" {
  Parcel { record, tale } = unpack(first_edition_link) else panic("the link can be read")
  atlas = record.restore()
  expect atlas.chosen == Set.of([Figure.duck, :egg]) and atlas.locked.keys() == [:duck]
  expect atlas.fits[0].stars.map(star => star.id) == [196, 1174, 992, 324, 378, 1132]
  expect (tale.title, tale.name_of(:duck, record.folio), tale.legend_of(:duck))
    == ("Duck Soup", "Ōdō", "She sneezed.")
  expect tale.coloring == :midnight and not tale.prints_faint_stars
}
